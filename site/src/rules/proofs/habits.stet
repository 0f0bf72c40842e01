// The lemmas behind the claims about habits.
part of habits

// What makes the round a trap is there in her attempt too, under some letter or in her order.
proof fn trap_holds_for_attempt(attempt: Attempt, habit: Habit) {
  require is_trap(attempt.round, habit)
  claim if habit == :obstacles {
    any letter: Letter { is_blocked(attempt, letter) }
  }

  claim if habit == :half_journey {
    is_misleading(attempt.order, :outward) and is_misleading(attempt.order, :back)
  }

  if habit == :half_journey {
    misleads_in_any_order(attempt.round.arrivals(), attempt.order, :outward)
    misleads_in_any_order(attempt.round.arrivals(), attempt.order, :back)
  }
}

proof fn misleads_in_any_order(arrivals: [Arrival], order: [Arrival], half: Half) {
  require is_misleading(arrivals, half), every arrival in arrivals { order.has(arrival) }
  claim is_misleading(order, half)
}

proof fn misleading_order_is_wrong(order: [Arrival]) {
  require defeats_both_halves(order), counted_half(order) is not none
  claim not ranking.is_accepted(round.delays(order))
}

spec fn is_reading_of(reading: Reading, mark: Mark) -> Bool {
  reading.from_bounce == mark.from_bounce()
    and reading.from_midpoint == mark.from_midpoint()
    and reading.is_central == mark.is_central()
    and reading.is_right == (mark.from_bounce() <= 10)
    and (reading.is_right and reading.do_midpoints_fail) == mark.escapes()
}

// The code's readings and the claims' marks agree one by one, and so they do in total.
proof fn totals_agree(readings: [Reading], marks: [Mark]) {
  require readings.size == marks.size
  require every at in 0..marks.size { is_reading_of(readings[at], marks[at]) }
  claim readings.count(it => it.is_central) == marks.count(it => it.is_central())
  claim readings.sum(it => it.from_bounce) == marks.sum(it => it.from_bounce())
  claim readings.sum(it => it.from_midpoint) == marks.sum(it => it.from_midpoint())
  claim readings.any(it => it.is_central and not it.is_right) == marks.any(it => it.is_costly())
  claim readings.any(it => it.is_right and it.do_midpoints_fail) == marks.any(it => it.escapes())

  if marks.size > 0 { totals_agree(readings[1..], marks[1..]) }
}

// In a round that's set against the midpoint, following it shows in her marks, and so does getting
// them right.
proof fn midpoint_trap_decides(attempt: Attempt) {
  require is_trap(attempt.round, :midpoint)

  // The prover won't suppose that these calls return, so use this once her marks are read.
  require every letter: Letter {
    question = attempt.round.question(letter)
    if attempt.answer(letter) is some(:spot(_)) and question.is_heard() {
      question.true_spot() returns _ and midpoints(question) returns _
    }
  }

  claim if aims_at_midpoints(attempt, 0) { shows_midpoint(marks_of(attempt)) }
  claim if is_marked_right(attempt) { avoids_midpoint(marks_of(attempt)) }

  marks = marks_of(attempt)
  prove any letter: Letter { defeats_midpoint(attempt.round.question(letter)) }
  prove every letter: Letter {
    if mark_on(attempt, letter) is some(mark) { marks.has(mark) }
  }

  if aims_at_midpoints(attempt, 0) {
    prove every letter: Letter {
      if mark_on(attempt, letter) is some(mark) { mark.from_midpoint() == 0 }
    }

    prove any letter: Letter {
      mark_on(attempt, letter) is some(mark) and mark.from_bounce() > 12
    }

    one_miss_shows(marks)
  }

  if is_marked_right(attempt) {
    prove every letter: Letter {
      if mark_on(attempt, letter) is some(mark) { mark.from_bounce() <= 10 }
    }

    prove any letter: Letter { mark_on(attempt, letter) is some(mark) and mark.escapes() }
    prove every mark in marks { mark.from_bounce() <= 10 }
  }
}

proof fn one_miss_shows(marks: [Mark]) {
  require every mark in marks { mark.from_midpoint() == 0 }
  require any mark in marks { mark.from_bounce() > 12 }
  claim shows_midpoint(marks)
}
