// The lemmas behind the claims about habits.
part of habits

// What makes the round a trap is there in her attempt too, under some letter or in her order.
proof fn trap_holds_for_attempt(attempt: Attempt, habit: Habit) {
  require is_trap(attempt.round, habit)
  claim if habit == :obstacles {
    any letter: Letter { is_blocked(attempt, letter) }
  }

  claim if habit == :half_journey {
    is_misleading(attempt.order, :outward) and is_misleading(attempt.order, :back)
  }

  if habit == :half_journey {
    misleads_in_any_order(attempt.round.arrivals(), attempt.order, :outward)
    misleads_in_any_order(attempt.round.arrivals(), attempt.order, :back)
  }
}

proof fn misleads_in_any_order(arrivals: [Arrival], order: [Arrival], half: Half) {
  require is_misleading(arrivals, half), every arrival in arrivals { order.has(arrival) }
  claim is_misleading(order, half)
}

proof fn misleading_order_is_wrong(order: [Arrival]) {
  require defeats_both_halves(order), counted_half(order) is not none
  claim not ranking.is_accepted(round.delays(order))
}
