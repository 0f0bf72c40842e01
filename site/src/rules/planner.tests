import ./round { opening }

const aims: List<List<Habit>> = [
  [:midpoint],
  [:obstacles],
  [:half_journey],
  [],
  [:midpoint, :obstacles],
  [:midpoint, :half_journey],
]

fn planned(targets: [Habit], seed: Int) -> Round {
  plan(targets, opening().seating, seed) else panic("there's no such round")
}

test "a round asks fairly about four surfaces, of which three or more are heard" (
  seed: u16,
  aim: u8,
) {
  round = planned(aims[aim % 6], seed)
  expect Set.of(round.questions.map(it => it.surface.name)).size == 4
  expect round.questions.all(it => it.is_fair() and it.seating == round.seating)
  expect round.arrivals().size >= 3 and round.arrivals().any(it => it.journey.delay_ms >= 50)
}

fn are_far_apart(a: Seating, b: Seating) -> Bool {
  least = 4 * shortest_move * shortest_move
  geometry.squared_distance(a.mouth(), b.mouth()) >= least
    and geometry.squared_distance(a.ear(), b.ear()) >= least
}

// Wherever the last speaker was, that rules out one of three such rounds at most, and so does the
// last listener.
test "every aim has three rounds so far apart that one is always left to move to" {
  for targets in aims {
    found = List.filled_by(60, seed => planned(targets, seed).seating)
    expect found.any(
      a => found.any(
        b => are_far_apart(a, b) and found.any(c => are_far_apart(a, c) and are_far_apart(b, c))
      )
    )
  }
}
