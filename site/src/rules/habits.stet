// Three shortcuts that trainees take, how to tell one from an attempt, and what makes each fail.
import json { Json }
import ./clearance { Half }
import ./geometry { ExactPoint }
import ./question { Question, last_spot, spot_of, tolerance }
import ./ranking
import ./round { Arrival, Attempt, Letter, Round }
import ./timing { Journey }

pub type Habit = midpoint | obstacles | half_journey
pub Habit is Json

pub type Sign = shown | avoided

// Whether a round is one in which the habit gives a wrong answer.
pub fn is_trap(round: Round, habit: Habit) -> Bool {
  match habit {
    :midpoint => round.questions.any(it => defeats_midpoint(it))
    :obstacles => round.questions.any(it => it.is_blocked())
    :half_journey => defeats_both_halves(round.arrivals())
  }
}

// What a finished attempt says about a habit. It says nothing if the habit would have done as well,
// or if she went wrong in some other way.
pub fn sign_of(attempt: Attempt, habit: Habit) -> Sign? {
  match habit {
    :midpoint => midpoint_sign(attempt)
    :obstacles => obstacles_sign(attempt)
    :half_journey => half_journey_sign(attempt)
  }
}

// "The midpoint" may be halfway between the two people, or the middle of the surface.
pub fn midpoints(question: Question) -> [Int; 2] {
  (edge, mouth, ear) = (question.surface.edge, question.seating.mouth(), question.seating.ear())
  halfway = spot_of(edge, ExactPoint { x: mouth.x + ear.x, y: mouth.y + ear.y, scale: 2 })
  [halfway.clamp(0, last_spot(edge)), last_spot(edge) / 2]
}

// Both midpoints are wrong here, with a little to spare for an unsteady hand.
pub fn defeats_midpoint(question: Question) -> Bool {
  truth = question.true_spot() else return false
  midpoints(question).all(spot => (spot - truth).abs() > tolerance + 2)
}

fn distance_to_midpoint(question: Question, spot: Int) -> Int {
  [halfway, middle] = midpoints(question)
  min((spot - halfway).abs(), (spot - middle).abs())
}

// The middle of a long surface is harder to find by eye, so it's given more room.
fn is_at_a_midpoint(question: Question, spot: Int) -> Bool {
  distance_to_midpoint(question, spot) <= max(tolerance, last_spot(question.surface.edge) / 20)
}

// The habit shows when most of her marks are at a midpoint, and that has cost her one. A bounce is
// often near a midpoint too, so in total her marks must also be much nearer the midpoints.
fn midpoint_sign(attempt: Attempt) -> Sign? {
  claim if result == some(:shown) { Letter.all.sum(it => lean_to_midpoint(attempt, it)) > 0 }
  claim if result == some(:shown) {
    any letter: Letter { is_marked_wrong(attempt, letter) }
  }

  var marks = 0, central = 0, is_costly = false, has_escaped = false
  var from_bounces = 0, from_midpoints = 0
  for done, letter in Letter.all {
    invariant if is_costly {
      any it: Letter { is_marked_wrong(attempt, it) }
    }

    invariant from_midpoints >= 0
    invariant from_bounces - from_midpoints
      == Letter.all[..done].sum(it => lean_to_midpoint(attempt, it))

    question = attempt.round.question(letter)
    some(:spot(spot)) = attempt.answer(letter) else continue
    truth = question.true_spot() else continue
    is_right = question.judge(:spot(spot)).is_right()
    marks += 1
    from_bounces += (spot - truth).abs()
    from_midpoints += distance_to_midpoint(question, spot)
    if is_at_a_midpoint(question, spot) {
      central += 1
      is_costly = is_costly or not is_right
    }

    has_escaped = has_escaped or (is_right and defeats_midpoint(question))
  }

  if is_costly and 2 * central > marks and 2 * from_midpoints < from_bounces { return :shown }
  if has_escaped and not is_costly { :avoided } else { none }
}

// How much nearer a mark is to a midpoint than to the true bounce, if there is one.
spec fn lean_to_midpoint(attempt: Attempt, letter: Letter) -> Int {
  question = attempt.round.question(letter)
  some(:spot(spot)) = attempt.answer(letter) else return 0
  truth = question.true_spot() else return 0
  middles = midpoints(question)
  (spot - truth).abs() - min((spot - middles[0]).abs(), (spot - middles[1]).abs())
}

spec fn is_marked_wrong(attempt: Attempt, letter: Letter) -> Bool {
  attempt.verdict(letter) is some(verdict) and not verdict.is_right()
}

fn obstacles_sign(attempt: Attempt) -> Sign? {
  blocked = Letter.all.filter(letter => attempt.round.question(letter).is_blocked())
  if blocked.is_empty() { return none }
  if blocked.any(letter => attempt.answer(letter) is some(:spot(_))) { :shown } else { :avoided }
}

fn half_journey_sign(attempt: Attempt) -> Sign? {
  if attempt.is_ranked_right() {
    return if defeats_both_halves(attempt.order) { :avoided } else { none }
  }

  if counted_half(attempt.order) is none { none } else { :shown }
}

// The half of the journey that would put the arrivals in this order, if either would.
pub fn counted_half(order: [Arrival]) -> Half? {
  Half.all.first_where(half => ranking.is_accepted(order.map(it => half_ms(it.journey, half))))
}

fn half_ms(journey: Journey, half: Half) -> Int {
  (if half == :outward { journey.outward } else { journey.back }) / timing.micrometres_per_ms
}

fn defeats_both_halves(arrivals: [Arrival]) -> Bool {
  misleads(arrivals, :outward) and misleads(arrivals, :back)
}

// Whether one arrival is clearly ahead of another over this half, and yet clearly arrives later.
fn misleads(arrivals: [Arrival], half: Half) -> Bool {
  arrivals.any(a => arrivals.any(b => {
    half_ms(a.journey, half) + ranking.tie_ms < half_ms(b.journey, half)
      and a.journey.delay_ms > b.journey.delay_ms + ranking.tie_ms
  }))
}

// Someone who's right about everything is never said to have a bad habit.
pub proof fn never_blames_a_right_answer(attempt: Attempt, habit: Habit) {
  require attempt.is_ranked_right()
  require every letter: Letter {
    attempt.verdict(letter) is some(verdict) and verdict.is_right()
  }

  claim sign_of(attempt, habit) != some(:shown)
}

// Nor is she said to pick the midpoint if her marks, in total, are as near to the true bounces.
pub proof fn never_blames_a_near_miss(attempt: Attempt) {
  require Letter.all.sum(it => lean_to_midpoint(attempt, it)) <= 0
  claim sign_of(attempt, :midpoint) != some(:shown)
}

// In a round that's set against a habit, someone who follows that habit gets something wrong.
pub proof fn midpoint_fails(round: Round) {
  require is_trap(round, :midpoint)
  claim any question in round.questions {
    every spot in midpoints(question) { not question.judge(:spot(spot)).is_right() }
  }
}

pub proof fn ignoring_obstacles_fails(round: Round, spot: Int) {
  require is_trap(round, :obstacles)
  claim any question in round.questions {
    question.is_blocked() and not question.judge(:spot(spot)).is_right()
  }
}

pub proof fn half_the_journey_fails(attempt: Attempt) {
  require is_trap(attempt.round, :half_journey), counted_half(attempt.order) is not none
  claim not attempt.is_ranked_right()

  // Her order has the same arrivals as the round, so each half misleads in it too.
  misleads_in_any_order(attempt.round.arrivals(), attempt.order, :outward)
  misleads_in_any_order(attempt.round.arrivals(), attempt.order, :back)
  misleading_order_is_wrong(attempt.order)
}

proof fn misleads_in_any_order(arrivals: [Arrival], order: [Arrival], half: Half) {
  require misleads(arrivals, half), every arrival in arrivals { order.has(arrival) }
  claim misleads(order, half)
}

proof fn misleading_order_is_wrong(order: [Arrival]) {
  require defeats_both_halves(order), counted_half(order) is not none
  claim not ranking.is_accepted(round.delays(order))
}
