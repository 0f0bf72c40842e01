// Judging the order in which someone thinks that reflections arrive.

// Arrivals that are this close, or closer, are too close to tell apart.
pub const tie_ms = 5

pub fn are_tied(a: Int, b: Int) -> Bool {
  claim result == (-5 <= a - b <= 5)

  (a - b).abs() <= tie_ms
}

// `delays` are in the order that was given, with the supposed first arrival first. Every pair is
// judged, and not just neighbours, or a chain of ties could carry a late arrival to the front.
pub fn is_accepted(delays: [Int]) -> Bool {
  claim result == every later in 0..delays.size {
    every earlier in 0..later { delays[earlier] - delays[later] <= 5 }
  }

  first_mistake(delays) is none
}

// The positions of two arrivals that are clearly the wrong way round.
pub fn first_mistake(delays: [Int]) -> (Size, Size)? {
  claim match result {
    some((earlier, later)) => earlier < later < delays.size and delays[earlier] - delays[later] > 5
    none => every later in 0..delays.size {
      every earlier in 0..later { delays[earlier] - delays[later] <= 5 }
    }
  }

  for later, delay in delays {
    if delays[..later].find_where(other => other > delay + tie_ms) is some(earlier) {
      return (earlier, later)
    }
  }

  none
}

spec fn is_true_order(delays: [Int]) -> Bool {
  every later in 0..delays.size {
    every earlier in 0..later { delays[earlier] <= delays[later] }
  }
}

// Someone who gives the true order is never marked wrong.
pub proof fn accepts_the_true_order(delays: [Int]) {
  claim if is_true_order(delays) { is_accepted(delays) }
}

// Nor is someone who swaps two arrivals that are too close to tell apart.
pub proof fn accepts_a_tie_either_way(delays: [Int], swapped: [Int], a: Size, b: Size) {
  require is_true_order(delays), a < b < delays.size, are_tied(delays[a], delays[b])
  require swapped.size == delays.size, swapped[a] == delays[b], swapped[b] == delays[a]
  require every i in 0..delays.size { i == a or i == b or swapped[i] == delays[i] }
  claim is_accepted(swapped)
}
