// Telling whether someone counts only half the journey.
part of habits

// Judged by this half alone, in whole milliseconds, the order would be accepted.
spec fn fits_half(order: [Arrival], half: Half) -> Bool {
  every later in 0..order.size {
    every earlier in 0..later {
      time_over(order[earlier], half) - time_over(order[later], half) <= 5
    }
  }
}

spec fn time_over(arrival: Arrival, half: Half) -> Int {
  match half {
    :outward => arrival.journey.outward / 343_000
    :back => arrival.journey.back / 343_000
  }
}

// Going by this half would put some pair clearly the wrong way round.
spec fn is_misleading(order: [Arrival], half: Half) -> Bool {
  any a in order {
    any b in order {
      time_over(b, half) - time_over(a, half) > 5 and a.journey.delay_ms - b.journey.delay_ms > 5
    }
  }
}

fn half_journey_sign(attempt: Attempt) -> Sign? {
  spec fits_a_half = fits_half(attempt.order, :outward) or fits_half(attempt.order, :back)
  claim (result == some(:shown)) == (fits_a_half and not attempt.is_ranked_right())
  claim (result == some(:avoided))
    == (attempt.is_ranked_right()
      and is_misleading(attempt.order, :outward)
      and is_misleading(attempt.order, :back))

  // She gets no credit for an order that half the journey would have given too.
  claim if fits_a_half { result != some(:avoided) }

  if attempt.is_ranked_right() {
    return if defeats_both_halves(attempt.order) { :avoided } else { none }
  }

  if counted_half(attempt.order) is none { none } else { :shown }
}

// The half of the journey that would put the arrivals in this order, if either would.
pub fn counted_half(order: [Arrival]) -> Half? {
  claim match result {
    some(half) => fits_half(order, half)
    none => not fits_half(order, :outward) and not fits_half(order, :back)
  }

  Half.all.first_where(half => ranking.is_accepted(order.map(it => half_ms(it.journey, half))))
}

fn half_ms(journey: Journey, half: Half) -> Int {
  (if half == :outward { journey.outward } else { journey.back }) / timing.micrometres_per_ms
}

fn defeats_both_halves(arrivals: [Arrival]) -> Bool {
  misleads(arrivals, :outward) and misleads(arrivals, :back)
}

// Whether one arrival is clearly ahead of another over this half, and yet clearly arrives later.
fn misleads(arrivals: [Arrival], half: Half) -> Bool {
  claim result == is_misleading(arrivals, half)

  arrivals.any(a => arrivals.any(b => {
    half_ms(a.journey, half) + ranking.tie_ms < half_ms(b.journey, half)
      and a.journey.delay_ms > b.journey.delay_ms + ranking.tie_ms
  }))
}
