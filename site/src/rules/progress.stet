// All that's remembered between visits: the coach's beliefs, this set's scores, and enough to
// rebuild the round that comes next.
import json { Json }
import ./coach { Aim, Coach }
import ./habits { Habit }
import ./planner
import ./round { Attempt, Round, opening }
import ./seating { Seating }

pub const rounds_per_set = 8

pub type MarkCount = Int where 0 <= it <= 4

pub data Score { right_marks: MarkCount, is_ranked_right: Bool, echo_sources: List<Text> }
Score is Json

pub data Progress {
  coach: Coach = Coach {},
  scores: List<Score> = [],
  rounds_played: Size = 0,
  last_seating: Seating? = none,
  seed: Int = 0,
} where scores.size <= rounds_per_set

pub Progress is Json

pub fn Progress.aim(self) -> Aim { @coach.aim(@rounds_played) }

pub fn Progress.next_round(self) -> Round {
  claim if @last_seating is some(previous) {
    planner.are_two_metres_apart(previous, result.seating) and planner.is_worth_asking(result)
  }

  claim if @last_seating is not none and @aim() is :challenge(habit) | :probe(habit) {
    habits.is_trap(result, habit)
  }

  // Once she's been seen to pick the midpoint, no other habit can put off finding out.
  claim if @last_seating is not none and @coach.midpoint == :suspected {
    habits.is_trap(result, :midpoint)
  }

  previous = @last_seating else return opening()
  targets = Habit.all.filter(
    it => @aim().habit() == it or (it == :midpoint and @coach.midpoint == :suspected)
  )
  planner.plan(targets, previous, @seed) else panic("every aim has a round to move to")
}

pub fn Progress.is_set_over(self) -> Bool { @scores.size == rounds_per_set }

// `seed` decides which round comes next, of those that would suit.
pub fn Progress.record(edit self, attempt: Attempt, seed: Int) {
  for habit in Habit.all {
    if habits.sign_of(attempt, habit) is some(sign) { @coach.observe(habit, sign) }
  }

  echoes = attempt.round.arrivals().filter(it => it.journey.is_echo())
  if @is_set_over() { @scores.clear() }
  @scores.push(Score {
    right_marks: attempt.right_marks(),
    is_ranked_right: attempt.is_ranked_right(),
    echo_sources: echoes.map(it => it.path.surface.name),
  })

  @rounds_played += 1
  @last_seating = attempt.round.seating
  @seed = seed
}

// How many of this set's echoes came from each surface, by its name.
pub fn Progress.echo_counts(self) -> Map<Text, Int> {
  var counts = Map<Text, Int>()
  for name in @scores.flat_map(score => score.echo_sources) { counts.get_or_insert(name, 0) += 1 }

  counts
}
