// The lining that leaves the most places clear, within a budget.
import ../hall { Surface }
import ./congregation { Congregation }
import ./lining { Lining, is_part_of }
import ./plan { Budget, decimetres }

part proofs/best

// Lining a surface that sends no echo can't clear a place. That leaves 13 surfaces at the most, so
// every choice of them is tried. A tie goes to leaving bare what comes first in the hall's outline.
pub fn best_lining(congregation: Congregation, budget: Budget) -> Lining {
  claim result.cost() <= 10 * budget
  claim every other: Lining {
    if other.cost() <= 10 * budget { not does_better(congregation, other, result) }
  }

  culprits = hall.surfaces.filter(it => congregation.seats.any(seat => seat.echoes.has(it)))
  search(congregation, decimetres(budget), lining.bare(), culprits).lining
}

// It leaves more places clear than the other, or as many for less.
spec fn does_better(congregation: Congregation, one: Lining, other: Lining) -> Bool {
  (clear, other_clear) = (congregation.count(one, :clear), congregation.count(other, :clear))
  clear > other_clear or (clear == other_clear and one.cost() < other.cost())
}

data Candidate { lining: Lining, clear: Int, cost: Int }

// The best that can be had by adding any of the undecided surfaces to those that are chosen.
fn search(
  congregation: Congregation,
  limit: Int,
  chosen: Lining,
  undecided: [Surface],
) -> Candidate {
  proved require chosen.cost() <= limit
  claim result.clear == congregation.count(result.lining, :clear)
  claim result.cost == result.lining.cost() and result.cost <= limit
  claim every other: Lining {
    if other.cost() <= limit and is_covered(congregation, other, chosen, undecided) {
      not does_better(congregation, other, result.lining)
    }
  }

  next = undecided.first() else {
    prove every other: Lining {
      if is_covered(congregation, other, chosen, undecided) {
        not does_better(congregation, other, chosen)
      }
    } by {
      lining_no_echo_is_no_better(congregation, other, chosen)
    }

    return Candidate {
      lining: copy chosen,
      clear: congregation.count(chosen, :clear),
      cost: chosen.cost(),
    }
  }

  if_bare = search(congregation, limit, chosen, undecided[1..])
  more = chosen.plus(next)

  // Whatever has the next surface too is the second search's to beat, or else is over the limit.
  prove every other: Lining {
    if is_covered(congregation, other, chosen, undecided) and other.has(next) {
      is_covered(congregation, other, more, undecided[1..]) and more.cost() <= other.cost()
    }
  } by {
    lining.more_lining_costs_no_less(more, other)
  }

  if more.cost() > limit { return if_bare }
  if_lined = search(congregation, limit, more, undecided[1..])
  if (if_lined.clear, -if_lined.cost) > (if_bare.clear, -if_bare.cost) { if_lined } else { if_bare }
}

// A lining is this search's to beat if it has all that's chosen, and whatever else it has is either
// undecided or sends no echo.
spec fn is_covered(
  congregation: Congregation,
  other: Lining,
  chosen: Lining,
  undecided: [Surface],
) -> Bool {
  is_part_of(chosen, other) and every seat in congregation.seats {
    every surface in seat.echoes {
      if other.has(surface) { chosen.has(surface) or undecided.has(surface) }
    }
  }
}
