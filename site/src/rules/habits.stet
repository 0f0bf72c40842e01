// Three shortcuts that trainees take, how to tell one from an attempt, and what makes each fail.
// Each has its own rule in habits/, and this file has what's promised of them.
import json { Json }
import ./clearance { Half }
import ./geometry { ExactPoint }
import ./question { Question, is_level_with, last_spot, spot_of, tolerance }
import ./ranking
import ./round { Arrival, Attempt, Letter, Round }
import ./seating { Seating }
import ./timing { Journey }

part habits/midpoint
part habits/obstacles
part habits/half_journey
part proofs/habits

pub type Habit = midpoint | obstacles | half_journey
pub Habit is Json

pub type Sign = shown | avoided

// Whether a round is one in which the habit gives a wrong answer.
pub fn is_trap(round: Round, habit: Habit) -> Bool {
  match habit {
    :midpoint => round.questions.any(it => defeats_midpoint(it))
    :obstacles => round.questions.any(it => it.is_blocked())
    :half_journey => defeats_both_halves(round.arrivals())
  }
}

// What a finished attempt says about a habit. It says nothing if the habit would have done as well,
// or if she went wrong in some other way.
pub fn sign_of(attempt: Attempt, habit: Habit) -> Sign? {
  // A habit never goes unseen in a round that's set against it.
  claim if is_trap(attempt.round, habit) and follows(attempt, habit) { result == some(:shown) }

  // And getting such a round right always counts in her favour.
  claim if is_trap(attempt.round, habit) and is_all_right(attempt) { result == some(:avoided) }

  proof if is_trap(attempt.round, habit) { trap_holds_for_attempt(attempt, habit) }
  match habit {
    :midpoint => {
      sign = midpoint_sign(attempt)
      proof if is_trap(attempt.round, habit) { midpoint_trap_decides(attempt) }
      sign
    }
    :obstacles => obstacles_sign(attempt)
    :half_journey => half_journey_sign(attempt)
  }
}

// What someone who has the habit would hand in, whatever else she does.
pub spec fn follows(attempt: Attempt, habit: Habit) -> Bool {
  match habit {
    :midpoint => aims_at_midpoints(attempt, 0)
    :obstacles => every letter: Letter {
      if is_blocked(attempt, letter) { attempt.answer(letter) is some(:spot(_)) }
    }
    :half_journey => fits_half(attempt.order, :outward) or fits_half(attempt.order, :back)
  }
}

spec fn is_all_right(attempt: Attempt) -> Bool {
  attempt.is_ranked_right() and is_marked_right(attempt)
}

spec fn is_marked_right(attempt: Attempt) -> Bool {
  every letter: Letter {
    attempt.verdict(letter) is some(verdict) and verdict.is_right()
  }
}

// Someone who's right about everything is never said to have a bad habit.
pub proof fn never_blames_a_right_answer(attempt: Attempt, habit: Habit) {
  require is_all_right(attempt)
  claim sign_of(attempt, habit) != some(:shown)
}

// Nor is she said to pick the midpoint if her marks, in total, are as near to the true bounces.
pub proof fn never_blames_a_near_miss(attempt: Attempt) {
  spec marks = marks_of(attempt)

  require marks.sum(it => it.from_bounce()) <= marks.sum(it => it.from_midpoint())

  claim sign_of(attempt, :midpoint) != some(:shown)
}

// Someone who lands within 20 cm of a midpoint every time is never said to have avoided the habit.
pub proof fn never_credits_the_midpoint(attempt: Attempt) {
  require aims_at_midpoints(attempt, 2)
  claim sign_of(attempt, :midpoint) != some(:avoided)
}

// Someone who rules out a path that exists is never said to have avoided ignoring obstacles.
pub proof fn never_credits_ruling_out_a_path(attempt: Attempt, letter: Letter) {
  require attempt.verdict(letter) == some(:overlooked)
  claim sign_of(attempt, :obstacles) != some(:avoided)
}

// In a round that's set against a habit, someone who follows that habit gets something wrong.
pub proof fn midpoint_fails(round: Round) {
  require is_trap(round, :midpoint)
  claim any question in round.questions {
    every spot in midpoints(question) { not question.judge(:spot(spot)).is_right() }
  }
}

pub proof fn ignoring_obstacles_fails(round: Round, spot: Int) {
  require is_trap(round, :obstacles)
  claim any question in round.questions {
    question.is_blocked() and not question.judge(:spot(spot)).is_right()
  }
}

pub proof fn half_the_journey_fails(attempt: Attempt) {
  require is_trap(attempt.round, :half_journey), counted_half(attempt.order) is not none
  claim not attempt.is_ranked_right()

  // Her order has the same arrivals as the round, so each half misleads in it too.
  trap_holds_for_attempt(attempt, :half_journey)
  misleading_order_is_wrong(attempt.order)
}
