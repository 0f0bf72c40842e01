// What only "Treat the hall" shows: who hears an echo, the surface that's picked out, and the best
// plan.
import ../rules/treatment/best { best_lining }
import ../rules/treatment/congregation { Congregation }
import ../rules/treatment/lining { Lining }
import ../setup/saved_plan { Terms }

pub live congregation = Congregation(saved_plan.speaker)
pub live sources = @congregation.sources(saved_plan.lined)

// A surface is only picked out while it has a row, since that's where she can let go of it.
var chosen_name: Text? = none
pub live chosen = @sources.first_where(source => source.surface.name == @chosen_name)

pub fn choose(name: Text) {
  @chosen_name = if @chosen_name == name { none } else { name }
}

// The best lining that she last asked for. It's only shown while its terms still hold.
data Solution { terms: Terms, lining: Lining }

var solution: Solution? = none
pub live best = if @solution?.terms == saved_plan.terms { @solution?.lining } else { none }

// The page tests check this after every event.
tested claim if @best is not none and @solution is some(it) {
  it.terms.speaker == saved_plan.speaker and it.terms.budget == saved_plan.budget
}

pub fn show_best() {
  @solution = Solution {
    terms: saved_plan.terms,
    lining: best_lining(@congregation, saved_plan.budget),
  }
}

pub fn use_best() {
  wanted = @best else return
  saved_plan.replace_lining(wanted) catch _ { panic("the best plan is over its budget") }
}
