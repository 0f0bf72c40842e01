// What the drill believes about each habit, and so what the next round is for.
import json { Json }
import ./habits { Habit, Sign }

pub type Standing = untested | clear | suspected | noticed | improving | overcome
pub Standing is Json

// Anyone can slip once, so a habit has to show twice running. It then has to be avoided twice
// running. Rounds that say nothing about it don't count either way.
pub table after(standing: Standing, sign: Sign) -> Standing {
  :suspected or :noticed or :improving | :shown   => :noticed
  _                                    | :shown   => :suspected
  :noticed                             | :avoided => :improving
  :improving or :overcome              | :avoided => :overcome
  _                                    | :avoided => :clear
}

pub fn Standing.is_challenged(self) -> Bool { self is :noticed | :improving }

claim every standing: Standing { after(after(standing, :shown), :shown).is_challenged() }

claim every standing: Standing {
  not after(after(standing, :avoided), :avoided).is_challenged()
}

// One slip is never held against someone who was doing well.
claim every standing in [Standing.untested, :clear, :overcome] {
  not after(standing, :shown).is_challenged()
}

// And nothing else starts or ends the challenges: only the second of two like signs does.
claim every standing: Standing {
  (shown, avoided) = (after(standing, :shown), after(standing, :avoided))
  after(avoided, :shown).is_challenged() == avoided.is_challenged()
    and after(shown, :avoided).is_challenged() == shown.is_challenged()
    and (if standing.is_challenged() { shown.is_challenged() } else { not avoided.is_challenged() })
}

pub type Aim =
  | challenge(Habit)  // The round is set against a habit, and says so.
  | probe(Habit)      // It's set against a habit, to see whether she has it.
  | practice

pub fn Aim.habit(self) -> Habit? {
  match self {
    :challenge(habit) | :probe(habit) => habit
    :practice => none
  }
}

pub data Coach {
  midpoint: Standing = :untested,
  obstacles: Standing = :untested,
  half_journey: Standing = :untested,
}

pub Coach is Json

pub fn Coach.standing(self, habit: Habit) -> Standing {
  match habit {
    :midpoint => @midpoint
    :obstacles => @obstacles
    :half_journey => @half_journey
  }
}

pub fn Coach.observe(edit self, habit: Habit, sign: Sign) {
  claim @standing(habit) == after(old @standing(habit), sign)
  claim every other: Habit {
    other == habit or @standing(other) == (old self).standing(other)
  }

  next = after(@standing(habit), sign)
  match habit {
    :midpoint => @midpoint = next
    :obstacles => @obstacles = next
    :half_journey => @half_journey = next
  }
}

// `turn` goes up by one each round, so that habits with an equal call on her time take turns.
pub fn Coach.aim(self, turn: Size) -> Aim {
  claim if result is :challenge(habit) {
    @standing(habit).is_challenged()
  } else {
    every habit: Habit { not @standing(habit).is_challenged() }
  }

  // Failing that, a habit that's been seen once is put to the test.
  claim if any habit: Habit { @standing(habit) == :suspected } {
    result is :challenge(_) or (result is :probe(habit) and @standing(habit) == :suspected)
  }

  if in_turn(Habit.all.filter(it => @standing(it).is_challenged()), turn) is some(habit) {
    return :challenge(habit)
  }

  if in_turn(Habit.all.filter(it => @standing(it) == :suspected), turn) is some(habit) {
    return :probe(habit)
  }

  routine(turn)
}

// Each habit is looked for once in four rounds.
pub fn routine(turn: Size) -> Aim {
  aims = [Aim.probe(:obstacles), :probe(:midpoint), :probe(:half_journey), :practice]
  aims[turn % aims.size]
}

// However many habits are being challenged, each has its turn within three rounds.
pub proof fn every_habit_has_its_turn(coach: Coach, habit: Habit, turn: u32) {
  require coach.standing(habit).is_challenged()
  claim any later in 0..3 { coach.aim(turn + later) == :challenge(habit) }
}

fn in_turn(habits: [Habit], turn: Size) -> Habit? {
  if habits.is_empty() { none } else { habits[turn % habits.size] }
}
