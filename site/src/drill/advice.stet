// What the coach says.
import ../rules/coach { Standing }
import ../rules/habits { Habit, Sign }

pub table title(habit: Habit) -> Str {
  :midpoint     => "Picking the midpoint"
  :obstacles    => "Ignoring obstacles"
  :half_journey => "Counting half the journey"
}

pub table label(standing: Standing) -> Str {
  :untested  => "Not tested yet"
  :clear     => "No sign of it"
  :suspected => "Seen once"
  :noticed   => "A habit"
  :improving => "Improving"
  :overcome  => "Overcome"
}

// This is shown during a round that's been set against a habit.
pub table challenge(habit: Habit) -> Text {
  :midpoint     => "The speaker and listener have moved so that the midpoint fails. The bounce "
    + "is nearer to whoever is closer to the surface."
  :obstacles    => "The speaker and listener have moved so that something solid is in the way. "
    + "Follow each path out and back."
  :half_journey => "The speaker and listener have moved so that either half alone gives the "
    + "wrong order. Add the two halves."
}

table slip(habit: Habit) -> Text {
  :midpoint     => "Your marks were much nearer the midpoints than the true bounces. The bounce "
    + "is nearer to whoever is closer to the surface."
  :obstacles    => "You marked a bounce that something solid blocks."
  :half_journey => "Your order fits just one half of each path, but the sound has to travel both."
}

// What to say after a round, given where the habit stood before it.
pub fn remark(habit: Habit, before: Standing, sign: Sign) -> Text? {
  match coach.after(before, sign) {
    :suspected => slip(habit)
    :noticed => "{slip(habit)} That keeps happening, so a challenge is coming."
    :improving => "You avoided it this time. Once more, and the challenges stop."
    :overcome if before != :overcome => "You've avoided it twice running, so the challenges stop."
    else => none
  }
}
