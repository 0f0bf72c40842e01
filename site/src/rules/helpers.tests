// Helpers that the rules' tests share.
import extra/sortable/moves { Move, Place }
import ./round { Arrival, Attempt }

// Puts her arrivals in order of a figure, by the moves that the page makes: each goes to the end.
pub fn rank_by(edit attempt: Attempt, figure: fn(Arrival) -> Int) {
  order = attempt.order.sorted_by(figure)
  (first, last) = (Place { list: 0, index: 0 }, Place { list: 0, index: order.size - 1 })
  for arrival in order {
    attempt.reorder(Move { id: arrival.letter, from: first, to: last, before: none })
  }

  expect attempt.order == order
}
