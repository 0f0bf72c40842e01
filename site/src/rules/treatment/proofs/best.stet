// The lemmas behind the claims about the best lining.
part of best

// Lining what sends no echo takes away only early sound, so it can cut a place off but not clear
// it.
proof fn lining_no_echo_is_no_better(congregation: Congregation, other: Lining, chosen: Lining) {
  require is_covered(congregation, other, chosen, [])
  claim not does_better(congregation, other, chosen)

  lining.more_lining_costs_no_less(chosen, other)
  prove every seat in congregation.seats {
    if seat.hearing(other) == :clear { seat.hearing(chosen) == :clear }
  }
}
