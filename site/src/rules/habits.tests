import ./hall
import ./helpers { rank_by }
import ./place_helpers { minbar, on_floor }
import ./planner
import ./question { Answer }
import ./seating { Seating }

// Out and back in metres, and then the delay: A is 1.0 + 21.7, 6 ms. B is 12.8 + 19.6, 34 ms.
// C is 35.0 + 14.5, 84 ms. D is 17.1 + 4.1, 1 ms.
fn sample() -> Round {
  seating = Seating { speaker: minbar, listener: on_floor(215) }
  names = ["Qibla wall", "Front half-dome, crown", "Rear wall, low", "Floor"]
  Round(seating, names.map(name => hall.surface_named(name)))
}

fn marked(round: Round, choose: fn(Question) -> Answer) -> Attempt {
  var attempt = Attempt(round)
  for letter in Letter.all { attempt.give(letter, choose(round.question(letter))) }

  attempt
}

fn rightly(question: Question) -> Answer {
  if question.true_spot() is some(spot) { :spot(spot) } else { :no_path }
}

fn ranked(letters: [Letter]) -> Attempt {
  var attempt = Attempt(sample())
  rank_by(edit attempt, it => letters.find(it.letter) else panic("that letter isn't ranked"))
  attempt
}

test "the midpoint is halfway between the people, or the middle of the surface" {
  // The floor runs from 38 to 360, and the people are at 10 and 215.
  expect midpoints(sample().question(:d)) == [75, 161]
  for which in 0..2 {
    attempt = marked(sample(), question => :spot(midpoints(question)[which]))
    expect sign_of(attempt, :midpoint) == some(:shown)
  }

  expect sign_of(marked(sample(), rightly), :midpoint) == some(:avoided)
}

test "marks that are wrong in some other way say nothing about the midpoint" {
  expect sign_of(marked(sample(), _ => :spot(0)), :midpoint) is none
  expect sign_of(marked(sample(), _ => :no_path), :midpoint) is none
}

// Its true spots are 5, 21, none and 150. Its midpoints are 0 and 22, 33 and 18, 34 and 17, and 82
// and 161.
fn opening_sign(spots: [Int]) -> Sign? {
  var attempt = Attempt(round.opening())
  for letter in Letter.all { attempt.give(letter, :spot(spots[Int(letter)])) }

  sign_of(attempt, :midpoint)
}

test "a mark on a surface with no path isn't added to either distance" {
  spot = each(0, 17)
  expect opening_sign([22, 18, spot, 191]) == some(:shown)
  expect opening_sign([22, 18, spot, 192]) is none
}

test "being much nearer the midpoints isn't enough, unless most marks are at one" {
  expect opening_sign([33, 7, 0, 82]) is none and opening_sign([32, 7, 0, 82]) == some(:shown)
}

type Miss = Int where -15 <= it <= 15

test "an unsteady hand is only blamed if it lands under half as far from the midpoints" (
  seed: u16,
  misses: [[Miss; 4]; 8],
) {
  planned = planner.plan([], round.opening().seating, seed) else panic("there's no such round")
  for row in misses {
    var attempt = Attempt(planned), from_bounces = 0, from_midpoints = 0
    for letter in Letter.all {
      question = planned.question(letter)
      truth = question.true_spot() else continue
      spot = (truth + row[Int(letter)]).clamp(0, last_spot(question.surface.edge))
      attempt.give(letter, :spot(spot))
      from_bounces += (spot - truth).abs()
      from_midpoints += midpoints(question).map(it => (spot - it).abs()).sorted()[0]
    }

    expect sign_of(attempt, :midpoint) != some(:shown) or 2 * from_midpoints < from_bounces
  }
}

test "marking a blocked surface shows that obstacles were ignored" {
  expect sign_of(marked(round.opening(), _ => :spot(5)), :obstacles) == some(:shown)
  expect sign_of(marked(round.opening(), rightly), :obstacles) == some(:avoided)
  expect sign_of(marked(sample(), _ => :spot(5)), :obstacles) is none
}

test "ranking by either half of the journey shows, and another wrong order doesn't" {
  expect counted_half(ranked([:a, :b, :d, :c]).order) == some(:outward)
  expect counted_half(ranked([:d, :c, :b, :a]).order) == some(:back)
  expect sign_of(ranked([:a, :b, :d, :c]), :half_journey) == some(:shown)
  expect sign_of(ranked([:d, :c, :b, :a]), :half_journey) == some(:shown)
  expect sign_of(ranked([:c, :b, :a, :d]), :half_journey) is none
  expect sign_of(ranked([:d, :a, :b, :c]), :half_journey) == some(:avoided)
}

test "a round is only a trap for the habits that it defeats" {
  expect Habit.all.map(habit => is_trap(sample(), habit)) == [true, false, true]
  expect Habit.all.map(habit => is_trap(round.opening(), habit)) == [false, true, false]
}

test "leaving a blocked surface blank doesn't count as having seen the obstacle" {
  expect sign_of(Attempt(round.opening()), :obstacles) is none
}

test "each path needs a mark for her to have seen the obstacle, but a bounce past the end doesn't" {
  names = ["Floor", "Rear half-dome, low", "Dome facet 5", "Dome facet 4"]
  mixed = Round(round.opening().seating, names.map(name => hall.surface_named(name)))
  expect mixed.question(:b).is_blocked() and mixed.question(:d).outcome is :beyond_end(_)

  var attempt = marked(mixed, rightly)
  attempt.give(:d, each(none, some(Answer.no_path), some(Answer.spot(5))))
  expect sign_of(attempt, :obstacles) == some(:avoided)
  attempt.give(each(Letter.a, :c), each(none, some(Answer.no_path)))
  expect sign_of(attempt, :obstacles) is none
}
