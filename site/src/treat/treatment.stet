// The state of her treatment of the hall, which the open hall shows too.
import storage
import ../rules/hall { Surface }
import ../rules/seating { Place }
import ../rules/treatment/best { best_lining }
import ../rules/treatment/congregation { Congregation }
import ../rules/treatment/history { Steps }
import ../rules/treatment/lining { Lining }
import ../rules/treatment/plan { Budget, Plan, read_saved }

live saved = storage.slot(
  "plan",
  Plan(),
  from_text: text => read_saved(text),
  on.outside_change: follow_other_window(),
)

pub live speaker = @saved.value.speaker
pub live budget = @saved.value.budget
pub live lined = @saved.value.lining

pub live listeners = Congregation(@speaker)
pub live sources = @listeners.sources(@lined)

// A surface is only picked out while it has a row, since that's where she can let go of it.
var chosen_name: Text? = none
pub live chosen = @sources.first_where(source => source.surface.name == @chosen_name)

pub fn choose(name: Text) {
  @chosen_name = if @chosen_name == name { none } else { name }
}

// The best lining, while it's shown, with the speaker and the budget that it's for.
data Solution { speaker: Place, budget: Budget, lining: Lining }

var solution: Solution? = none
pub live best = @solution?.lining

// The page tests check this after every event.
tested claim if @solution is some(it) { it.speaker == @speaker and it.budget == @budget }

pub fn show_best() {
  @solution = Solution {
    speaker: @speaker,
    budget: @budget,
    lining: best_lining(@listeners, @budget),
  }
}

pub fn use_best() {
  wanted = @best else return
  change(it => it.replace_lining(wanted)) catch _ { panic("the best plan is over its budget") }
}

fn hide_stale_best() {
  if @solution is some(it) and (it.speaker, it.budget) != (@speaker, @budget) { @solution = none }
}

// The steps that this window can undo. They aren't saved.
var steps = Steps(@saved.value.lining)
pub live can_undo = @steps.can_undo()

// The page tests check this after every event.
tested claim @steps.lining == @lined

// This fails if the budget no longer covers the lining that would come back.
pub fn undo() {
  // It saves nothing but the plan, so it can't touch the drill's progress.
  claim never uses Storage.set except [save]

  // A window that slept through another's change would otherwise undo that too.
  @saved.read_again()
  change(it => @steps.undo(edit it))
}

fn follow_other_window() {
  @steps.follow(@lined)
  hide_stale_best()
}

pub fn move_speaker(place: Place) { change(it => it.move_speaker(place)) }
pub fn set_budget(metres: Budget) { change(it => it.set_budget(metres)) }
pub fn line(surface: Surface) { change(it => it.line(surface)) }
pub fn strip(surface: Surface) { change(it => it.strip(surface)) }
pub fn strip_all() { change(it => it.strip_all()) }

fn change<E>(make_change: fn(edit Plan) fails E) fails E {
  var changed = copy @saved.value
  make_change(edit changed)
  if changed != @saved.value { save(changed) }
  @steps.record(@lined)
  hide_stale_best()
}

// The whole plan is saved as this window has it, so of two windows, the latest change wins.
fn save(latest: Plan) { @saved.set(latest) }
