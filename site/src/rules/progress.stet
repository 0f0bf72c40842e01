// All that's remembered between visits: the coach's beliefs, this set's scores, enough to rebuild
// the round that comes next, and her work on it so far.
import json { Json }
import ./coach { Aim, Coach, Standing }
import ./draft { Draft }
import ./habits { Habit }
import ./planner
import ./round { Attempt, Round, opening }
import ./seating { Seating }

pub const rounds_per_set = 8

pub type MarkCount = Int where 0 <= it <= 4

pub data Score { right_marks: MarkCount, is_ranked_right: Bool, echo_sources: List<Text> }
Score is Json

pub data Progress {
  coach: Coach = Coach {},
  scores: List<Score> = [],
  rounds_played: Size = 0,
  last_seating: Seating? = none,
  seed: Int = 0,
  draft: Draft? = none,
} where scores.size <= rounds_per_set

pub Progress is Json

pub fn Progress.aim(self) -> Aim {
  claim result == @coach.aim(@rounds_played)

  @coach.aim(@rounds_played)
}

pub fn Progress.next_round(self) -> Round {
  claim if @last_seating is some(previous) {
    planner.are_two_metres_apart(previous, result.seating) and planner.is_worth_asking(result)
  }

  claim if @last_seating is not none and @aim() is :challenge(habit) | :probe(habit) {
    habits.is_trap(result, habit)
  }

  // A habit that's been noticed is never left alone, except for another that has been.
  claim if @last_seating is not none and any it: Habit { @coach.standing(it).is_challenged() } {
    any it: Habit {
      @coach.standing(it).is_challenged() and habits.is_trap(result, it)
    }
  }

  // Once she's been seen to pick the midpoint, no other habit can put off finding out.
  claim if @last_seating is not none and @coach.midpoint == :suspected {
    habits.is_trap(result, :midpoint)
  }

  // Nor does one habit put off the routine search for the others.
  claim if @last_seating is not none and @has_room_for_routine() {
    every habit: Habit {
      if coach.routine(@rounds_played) == :probe(habit) { habits.is_trap(result, habit) }
    }
  }

  previous = @last_seating else return opening()
  planner.plan(@targets(), previous, @seed) else panic("any two habits have a round to move to")
}

// The routine goes on beneath a round's own aim, or one habit would hide the others. There's only
// room for two, since the places that defeat all three are too close together to move between.
fn Progress.targets(self) -> List<Habit> {
  first = @aim().habit()
  second = if @coach.midpoint == :suspected and first != :midpoint {
    some(Habit.midpoint)
  } else {
    coach.routine(@rounds_played).habit()
  }

  Habit.all.filter(it => first == it or second == it)
}

// However her standings come and go, each habit is put to the test in any four rounds running. It
// only has to wait if a round is already set against both a suspected midpoint and another habit.
pub proof fn no_habit_goes_untested(run: [Progress; 4], habit: Habit) {
  require every at, it in run {
    it.rounds_played == run[0].rounds_played + at and it.last_seating is not none
  }

  require every it in run { it.has_room_for_routine() }

  claim if every it in run { it.next_round() returns _ } {
    any it in run { habits.is_trap(it.next_round(), habit) }
  }

  // The routine comes round to it in one of the four.
  prove any it in run { coach.routine(it.rounds_played) == :probe(habit) }
}

spec fn Progress.has_room_for_routine(self) -> Bool {
  @coach.midpoint != :suspected or @aim() == :probe(:midpoint)
}

pub fn Progress.is_set_over(self) -> Bool { @scores.size == rounds_per_set }

// `seed` decides which round comes next, of those that would suit.
pub fn Progress.record(edit self, attempt: Attempt, seed: Int) {
  // Each habit moves on by what this attempt says about it, and by nothing else.
  claim every habit: Habit {
    @coach.standing(habit) == standing_after((old self).coach, attempt, habit)
  }

  // The round is scored once. The set's earlier scores are kept, unless that set was over.
  claim @scores.size >= 1 and is_score_for(@scores[@scores.size - 1], attempt)
  claim @scores[..@scores.size - 1] == if (old @scores).size == 8 { [] } else { old @scores }
  claim @rounds_played == old @rounds_played + 1

  // The next round will move away from this one.
  claim @last_seating == attempt.round.seating and @seed == seed and @draft is none

  for done, habit in Habit.all {
    invariant every it: Habit {
      @coach.standing(it)
        == if Int(it) < done {
          standing_after((old self).coach, attempt, it)
        } else {
          (old self).coach.standing(it)
        }
    }

    if habits.sign_of(attempt, habit) is some(sign) { @coach.observe(habit, sign) }
  }

  echoes = attempt.round.arrivals().filter(it => it.journey.is_echo())
  if @is_set_over() { @scores.clear() }
  @scores.push(Score {
    right_marks: attempt.right_marks(),
    is_ranked_right: attempt.is_ranked_right(),
    echo_sources: echoes.map(it => it.path.surface.name),
  })

  @rounds_played += 1
  @last_seating = attempt.round.seating
  @seed = seed
  @draft = none
}

spec fn standing_after(before: Coach, attempt: Attempt, habit: Habit) -> Standing {
  match habits.sign_of(attempt, habit) {
    some(sign) => coach.after(before.standing(habit), sign)
    none => before.standing(habit)
  }
}

spec fn is_score_for(score: Score, attempt: Attempt) -> Bool {
  score.right_marks == attempt.right_marks()
    and score.is_ranked_right == attempt.is_ranked_right()
    and score.echo_sources == attempt.round.arrivals()
      .filter(it => it.journey.delay_ms >= 50)
      .map(it => it.path.surface.name)
}

// How many of this set's echoes came from each surface, by its name.
pub fn Progress.echo_counts(self) -> Map<Text, Int> {
  claim every name: Text {
    (result.get(name) else 0) == @scores.flat_map(it => it.echo_sources).count_of(name)
  }

  var counts = Map<Text, Int>()
  for name in @scores.flat_map(score => score.echo_sources) { counts.get_or_insert(name, 0) += 1 }

  counts
}
