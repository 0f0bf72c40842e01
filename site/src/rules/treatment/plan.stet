// What's remembered about treating the hall: where the speaker is, the budget, and the lining.
import json { Json }
import ../hall { Surface }
import ../seating { Place }
import ./lining { Lining, cost_of }

pub const largest_budget = 50

// A budget is in whole metres.
pub type Budget = Int where 0 <= it <= largest_budget

pub fn decimetres(budget: Budget) -> Int { 10 * budget }

// No field has a default, so a saved plan that has lost one counts as damaged.
pub type Plan {
  pub readonly speaker: Place,
  pub readonly budget: Budget,
  pub readonly lining: Lining,
}
  // The lining never costs more than the budget.
  claim @lining.cost() <= 10 * @budget

pub Plan is Json

pub fn Plan.new() -> Plan {
  Plan { speaker: Place { level: :minbar, x: 10 }, budget: 12, lining: lining.bare() }
}

// This is none if the text is damaged, or its lining is over its budget.
pub fn read_saved(text: Str) -> Plan? {
  saved = try json.try_decode<Plan>(text)
  is_in_hall = seating.places.has(saved.speaker)
    and saved.lining.names.all(name => hall.surfaces.any(surface => surface.name == name))
  if is_in_hall { saved } else { none }
}

pub type OverBudget { pub decimetres: Int }

pub fn Plan.line(edit self, surface: Surface) {
  claim fails == ((old @lining).plus(surface).cost() > 10 * old @budget)
  claim if fails { identical(self, old self) }
  claim @budget == old @budget and @speaker == old @speaker
  claim if succeeds {
    every name: Text {
      @lining.names.has(name) == (name == surface.name or old @lining.names.has(name))
    }
  }

  @replace_lining(@lining.plus(surface))
}

pub fn Plan.replace_lining(edit self, wanted: Lining) {
  claim fails == (wanted.cost() > 10 * old @budget)
  claim if fails { identical(self, old self) } else { identical(@lining, wanted) }
  claim @budget == old @budget and @speaker == old @speaker

  excess = wanted.cost() - decimetres(@budget)
  if excess > 0 { fail OverBudget { decimetres: excess } }
  @lining = wanted
}

pub fn Plan.strip(edit self, surface: Surface) {
  claim every name: Text {
    @lining.names.has(name) == (name != surface.name and old @lining.names.has(name))
  }

  claim @budget == old @budget and @speaker == old @speaker

  @lining.names.swap_remove(surface.name)
  proof lining.more_lining_costs_no_less(@lining, old @lining)
}

pub fn Plan.strip_all(edit self) {
  claim @lining.names.is_empty() and @budget == old @budget and @speaker == old @speaker

  @lining = lining.bare()
}

// The budget goes no lower than the fewest whole metres that cover the lining.
pub fn Plan.set_budget(edit self, wanted: Budget) {
  claim if @lining.cost() <= 10 * wanted {
    @budget == wanted
  } else {
    10 * (@budget - 1) < @lining.cost()
  }

  claim identical(@lining, old @lining) and @speaker == old @speaker

  @budget = max(wanted, @lining.cost().ceil_div(10))
}

pub fn Plan.move_speaker(edit self, place: Place) {
  claim @speaker == place and identical(@lining, old @lining) and @budget == old @budget

  @speaker = place
}
