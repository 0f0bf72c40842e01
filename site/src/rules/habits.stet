// Three shortcuts that trainees take, how to tell one from an attempt, and what makes each fail.
import json { Json }
import ./clearance { Half }
import ./geometry { ExactPoint }
import ./question { Question, is_level_with, last_spot, spot_of, tolerance }
import ./ranking
import ./round { Arrival, Attempt, Letter, Round }
import ./seating { Seating }
import ./timing { Journey }

pub type Habit = midpoint | obstacles | half_journey
pub Habit is Json

pub type Sign = shown | avoided

// Whether a round is one in which the habit gives a wrong answer.
pub fn is_trap(round: Round, habit: Habit) -> Bool {
  match habit {
    :midpoint => round.questions.any(it => defeats_midpoint(it))
    :obstacles => round.questions.any(it => it.is_blocked())
    :half_journey => defeats_both_halves(round.arrivals())
  }
}

// What a finished attempt says about a habit. It says nothing if the habit would have done as well,
// or if she went wrong in some other way.
pub fn sign_of(attempt: Attempt, habit: Habit) -> Sign? {
  // A habit never goes unseen in a round that's set against it.
  claim if is_trap(attempt.round, habit) and follows(attempt, habit) { result == some(:shown) }

  // And getting such a round right always counts in her favour.
  claim if is_trap(attempt.round, habit) and is_all_right(attempt) { result == some(:avoided) }

  proof if is_trap(attempt.round, habit) { trap_holds_for_attempt(attempt, habit) }
  match habit {
    :midpoint => midpoint_sign(attempt)
    :obstacles => obstacles_sign(attempt)
    :half_journey => half_journey_sign(attempt)
  }
}

// What someone who has the habit would hand in, whatever else she does.
pub spec fn follows(attempt: Attempt, habit: Habit) -> Bool {
  match habit {
    :midpoint => aims_at_midpoints(attempt, 0)
    :obstacles => every letter: Letter {
      if is_blocked(attempt, letter) { attempt.answer(letter) is some(:spot(_)) }
    }
    :half_journey => fits_half(attempt.order, :outward) or fits_half(attempt.order, :back)
  }
}

spec fn is_all_right(attempt: Attempt) -> Bool {
  attempt.is_ranked_right() and is_marked_right(attempt)
}

spec fn is_marked_right(attempt: Attempt) -> Bool {
  every letter: Letter {
    attempt.verdict(letter) is some(verdict) and verdict.is_right()
  }
}

// "The midpoint" may be halfway between the two people, or the middle of the surface.
pub fn midpoints(question: Question) -> [Int; 2] {
  spec last = last_spot(question.surface.edge)
  claim any spot: Int {
    is_level_with(spot, question.surface.edge, halfway_point(question.seating))
      and result[0] == if spot < 0 { 0 } else { min(spot, last) }
  }

  claim 2 * result[1] == last or 2 * result[1] == last - 1

  (edge, mouth, ear) = (question.surface.edge, question.seating.mouth(), question.seating.ear())
  halfway = spot_of(edge, ExactPoint { x: mouth.x + ear.x, y: mouth.y + ear.y, scale: 2 })
  [halfway.clamp(0, last_spot(edge)), last_spot(edge) / 2]
}

spec fn halfway_point(people: Seating) -> ExactPoint {
  ExactPoint {
    x: people.mouth().x + people.ear().x,
    y: people.mouth().y + people.ear().y,
    scale: 2,
  }
}

// Both midpoints are wrong here, with a little to spare for an unsteady hand.
pub fn defeats_midpoint(question: Question) -> Bool {
  truth = question.true_spot() else return false
  midpoints(question).all(spot => (spot - truth).abs() > tolerance + 2)
}

fn distance_to_midpoint(question: Question, spot: Int) -> Int {
  [halfway, middle] = midpoints(question)
  min((spot - halfway).abs(), (spot - middle).abs())
}

// The middle of a long surface is harder to find by eye, so it's given more room.
fn is_at_a_midpoint(question: Question, spot: Int) -> Bool {
  distance_to_midpoint(question, spot) <= max(tolerance, last_spot(question.surface.edge) / 20)
}

// The habit shows when most of her marks are at a midpoint, and that has cost her one. A bounce is
// often near a midpoint too, so in total her marks must also be much nearer the midpoints.
fn midpoint_sign(attempt: Attempt) -> Sign? {
  claim (result == some(:shown)) == shows_midpoint(marks_of(attempt))
  claim (result == some(:avoided)) == avoids_midpoint(marks_of(attempt))
  claim if result == some(:shown) { Letter.all.sum(it => lean_to_midpoint(attempt, it)) > 0 }
  claim if result == some(:shown) {
    any letter: Letter { is_marked_wrong(attempt, letter) }
  }

  claim if aims_at_midpoints(attempt, 0) and is_trap(attempt.round, :midpoint) {
    result == some(:shown)
  }

  claim if is_marked_right(attempt) and is_trap(attempt.round, :midpoint) {
    result == some(:avoided)
  }

  var marks = 0, central = 0, is_costly = false, has_escaped = false
  var from_bounces = 0, from_midpoints = 0
  for done, letter in Letter.all {
    spec so_far = marks_on(attempt, Letter.all[..done])

    invariant marks == so_far.size and central == so_far.count(it => it.is_central())
    invariant is_costly == so_far.any(it => it.is_costly())
    invariant has_escaped == so_far.any(it => it.escapes())
    invariant from_bounces == so_far.sum(it => it.from_bounce())
    invariant from_midpoints == so_far.sum(it => it.from_midpoint())
    invariant if is_costly {
      any it: Letter { is_marked_wrong(attempt, it) }
    }

    invariant from_midpoints >= 0
    invariant from_bounces - from_midpoints
      == Letter.all[..done].sum(it => lean_to_midpoint(attempt, it))
    invariant from_bounces >= 0
    invariant if aims_at_midpoints(attempt, 0) {
      central == marks and from_midpoints == 0 and every at in 0..done {
        if defeats_midpoint(attempt.round.questions[at]) { is_costly and from_bounces > 0 }
      }
    }

    invariant if is_marked_right(attempt) {
      every at in 0..done {
        has_escaped or not defeats_midpoint(attempt.round.questions[at])
      }
    }

    question = attempt.round.question(letter)
    some(:spot(spot)) = attempt.answer(letter) else continue
    truth = question.true_spot() else continue
    is_right = question.judge(:spot(spot)).is_right()
    marks += 1
    from_bounces += (spot - truth).abs()
    from_midpoints += distance_to_midpoint(question, spot)
    if is_at_a_midpoint(question, spot) {
      central += 1
      is_costly = is_costly or not is_right
    }

    has_escaped = has_escaped or (is_right and defeats_midpoint(question))
    spec mark = mark_at(question, spot, truth)
    prove identical(
      marks_on(attempt, Letter.all[..done + 1]),
      marks_on(attempt, Letter.all[..done]) + [mark],
    )
    prove is_right == (mark.from_bounce() <= 10)
  }

  if is_costly and 2 * central > marks and 2 * from_midpoints < from_bounces { return :shown }
  if has_escaped and not is_costly { :avoided } else { none }
}

// For claims, a mark on a surface that has a path, with the spots that it's compared with.
spec data Mark { spot: Int, truth: Int, halfway: Int, middle: Int, last: Int }

spec fn marks_of(attempt: Attempt) -> [Mark] { marks_on(attempt, Letter.all) }

spec fn marks_on(attempt: Attempt, letters: [Letter]) -> [Mark] {
  letters.flat_map(letter => mark_on(attempt, letter))
}

spec fn mark_on(attempt: Attempt, letter: Letter) -> [Mark] {
  question = attempt.round.question(letter)
  some(:spot(spot)) = attempt.answer(letter) else return []
  truth = question.true_spot() else return []
  [mark_at(question, spot, truth)]
}

spec fn mark_at(question: Question, spot: Int, truth: Int) -> Mark {
  middles = midpoints(question)
  last = last_spot(question.surface.edge)
  Mark { spot, truth, halfway: middles[0], middle: middles[1], last }
}

spec fn Mark.from_bounce(self) -> Int { (@spot - @truth).abs() }
spec fn Mark.from_midpoint(self) -> Int { min((@spot - @halfway).abs(), (@spot - @middle).abs()) }
spec fn Mark.is_central(self) -> Bool { @from_midpoint() <= 10 or 20 * @from_midpoint() <= @last }
spec fn Mark.is_costly(self) -> Bool { @is_central() and @from_bounce() > 10 }

spec fn Mark.escapes(self) -> Bool {
  @from_bounce() <= 10 and (@halfway - @truth).abs() > 12 and (@middle - @truth).abs() > 12
}

spec fn shows_midpoint(marks: [Mark]) -> Bool {
  2 * marks.count(it => it.is_central()) > marks.size
    and marks.any(it => it.is_costly())
    and 2 * marks.sum(it => it.from_midpoint()) < marks.sum(it => it.from_bounce())
}

spec fn avoids_midpoint(marks: [Mark]) -> Bool {
  marks.any(it => it.escapes()) and not marks.any(it => it.is_costly())
}

// How much nearer a mark is to a midpoint than to the true bounce, if there is one.
spec fn lean_to_midpoint(attempt: Attempt, letter: Letter) -> Int {
  question = attempt.round.question(letter)
  some(:spot(spot)) = attempt.answer(letter) else return 0
  truth = question.true_spot() else return 0
  middles = midpoints(question)
  (spot - truth).abs() - min((spot - middles[0]).abs(), (spot - middles[1]).abs())
}

spec fn is_marked_wrong(attempt: Attempt, letter: Letter) -> Bool {
  attempt.verdict(letter) is some(verdict) and not verdict.is_right()
}

spec fn is_blocked(attempt: Attempt, letter: Letter) -> Bool {
  attempt.round.questions[Int(letter)].outcome is :blocked(_)
}

fn obstacles_sign(attempt: Attempt) -> Sign? {
  spec has_obstacle = any letter: Letter { is_blocked(attempt, letter) }
  spec rules_out_each = every letter: Letter {
    if is_blocked(attempt, letter) { attempt.answer(letter) is some(:no_path) }
  }

  claim (result == some(:avoided)) == (has_obstacle and rules_out_each)
  claim (result == some(:shown)) == any letter: Letter {
    is_blocked(attempt, letter) and attempt.answer(letter) is some(:spot(_))
  }

  blocked = Letter.all.filter(letter => attempt.round.question(letter).is_blocked())
  if blocked.is_empty() { return none }
  if blocked.any(letter => attempt.answer(letter) is some(:spot(_))) { return :shown }
  if blocked.all(letter => attempt.answer(letter) is some(:no_path)) { :avoided } else { none }
}

// Judged by this half alone, in whole milliseconds, the order would be accepted.
spec fn fits_half(order: [Arrival], half: Half) -> Bool {
  every later in 0..order.size {
    every earlier in 0..later {
      time_over(order[earlier], half) - time_over(order[later], half) <= 5
    }
  }
}

spec fn time_over(arrival: Arrival, half: Half) -> Int {
  match half {
    :outward => arrival.journey.outward / 343_000
    :back => arrival.journey.back / 343_000
  }
}

// Going by this half would put some pair clearly the wrong way round.
spec fn is_misleading(order: [Arrival], half: Half) -> Bool {
  any a in order {
    any b in order {
      time_over(b, half) - time_over(a, half) > 5 and a.journey.delay_ms - b.journey.delay_ms > 5
    }
  }
}

fn half_journey_sign(attempt: Attempt) -> Sign? {
  spec fits_a_half = fits_half(attempt.order, :outward) or fits_half(attempt.order, :back)
  claim (result == some(:shown)) == (fits_a_half and not attempt.is_ranked_right())
  claim (result == some(:avoided))
    == (attempt.is_ranked_right()
      and is_misleading(attempt.order, :outward)
      and is_misleading(attempt.order, :back))

  // She gets no credit for an order that half the journey would have given too.
  claim if fits_a_half { result != some(:avoided) }

  if attempt.is_ranked_right() {
    return if defeats_both_halves(attempt.order) { :avoided } else { none }
  }

  if counted_half(attempt.order) is none { none } else { :shown }
}

// The half of the journey that would put the arrivals in this order, if either would.
pub fn counted_half(order: [Arrival]) -> Half? {
  claim match result {
    some(half) => fits_half(order, half)
    none => not fits_half(order, :outward) and not fits_half(order, :back)
  }

  Half.all.first_where(half => ranking.is_accepted(order.map(it => half_ms(it.journey, half))))
}

fn half_ms(journey: Journey, half: Half) -> Int {
  (if half == :outward { journey.outward } else { journey.back }) / timing.micrometres_per_ms
}

fn defeats_both_halves(arrivals: [Arrival]) -> Bool {
  misleads(arrivals, :outward) and misleads(arrivals, :back)
}

// Whether one arrival is clearly ahead of another over this half, and yet clearly arrives later.
fn misleads(arrivals: [Arrival], half: Half) -> Bool {
  claim result == is_misleading(arrivals, half)

  arrivals.any(a => arrivals.any(b => {
    half_ms(a.journey, half) + ranking.tie_ms < half_ms(b.journey, half)
      and a.journey.delay_ms > b.journey.delay_ms + ranking.tie_ms
  }))
}

// Someone who's right about everything is never said to have a bad habit.
pub proof fn never_blames_a_right_answer(attempt: Attempt, habit: Habit) {
  require is_all_right(attempt)
  claim sign_of(attempt, habit) != some(:shown)
}

// Nor is she said to pick the midpoint if her marks, in total, are as near to the true bounces.
pub proof fn never_blames_a_near_miss(attempt: Attempt) {
  require Letter.all.sum(it => lean_to_midpoint(attempt, it)) <= 0
  claim sign_of(attempt, :midpoint) != some(:shown)
}

// Someone who lands within 20 cm of a midpoint every time is never said to have avoided the habit.
pub proof fn never_credits_the_midpoint(attempt: Attempt) {
  require aims_at_midpoints(attempt, 2)
  claim sign_of(attempt, :midpoint) != some(:avoided)
}

spec fn aims_at_midpoints(attempt: Attempt, stray: Int) -> Bool {
  every letter: Letter {
    question = attempt.round.question(letter)
    if question.is_heard() {
      attempt.answer(letter) is some(:spot(spot))
        and any midpoint in midpoints(question) { (spot - midpoint).abs() <= stray }
    }
  }
}

// In a round that's set against a habit, someone who follows that habit gets something wrong.
pub proof fn midpoint_fails(round: Round) {
  require is_trap(round, :midpoint)
  claim any question in round.questions {
    every spot in midpoints(question) { not question.judge(:spot(spot)).is_right() }
  }
}

pub proof fn ignoring_obstacles_fails(round: Round, spot: Int) {
  require is_trap(round, :obstacles)
  claim any question in round.questions {
    question.is_blocked() and not question.judge(:spot(spot)).is_right()
  }
}

pub proof fn half_the_journey_fails(attempt: Attempt) {
  require is_trap(attempt.round, :half_journey), counted_half(attempt.order) is not none
  claim not attempt.is_ranked_right()

  // Her order has the same arrivals as the round, so each half misleads in it too.
  trap_holds_for_attempt(attempt, :half_journey)
  misleading_order_is_wrong(attempt.order)
}

// What makes the round a trap is there in her attempt too, under some letter or in her order.
proof fn trap_holds_for_attempt(attempt: Attempt, habit: Habit) {
  require is_trap(attempt.round, habit)
  claim if habit == :obstacles {
    any letter: Letter { is_blocked(attempt, letter) }
  }

  claim if habit == :half_journey {
    is_misleading(attempt.order, :outward) and is_misleading(attempt.order, :back)
  }

  if habit == :half_journey {
    misleads_in_any_order(attempt.round.arrivals(), attempt.order, :outward)
    misleads_in_any_order(attempt.round.arrivals(), attempt.order, :back)
  }
}

proof fn misleads_in_any_order(arrivals: [Arrival], order: [Arrival], half: Half) {
  require is_misleading(arrivals, half), every arrival in arrivals { order.has(arrival) }
  claim is_misleading(order, half)
}

proof fn misleading_order_is_wrong(order: [Arrival]) {
  require defeats_both_halves(order), counted_half(order) is not none
  claim not ranking.is_accepted(round.delays(order))
}
