// The speaker's place, the budget and the lining, which are saved together and shared by every open
// window. Each change to them is made here, and so the steps that "Undo" takes back are here too.
import storage
import ../rules/hall { Surface }
import ../rules/seating { Place }
import ../rules/treatment/history { Steps }
import ../rules/treatment/lining { Lining }
import ../rules/treatment/plan { Budget, Plan, read_saved }

live saved = storage.slot(
  "plan",
  Plan(),
  from_text: text => read_saved(text),
  on.outside_change: follow_other_window(),
)

pub live speaker = @saved.value.speaker
pub live budget = @saved.value.budget
pub live lined = @saved.value.lining

// What she has to work with. Its edition goes up whenever the speaker or the budget changes, in any
// window, so the terms are new even if that's then changed back.
pub data Terms { speaker: Place, budget: Budget, edition: Int }

pub var terms = Terms { speaker: @saved.value.speaker, budget: @saved.value.budget, edition: 0 }

fn update_terms() {
  if (@terms.speaker, @terms.budget) != (@speaker, @budget) {
    @terms = Terms { speaker: @speaker, budget: @budget, edition: @terms.edition + 1 }
  }
}

// The steps that this window can undo. They aren't saved.
var steps = Steps(@saved.value.lining)
pub live can_undo = @steps.can_undo()

// The page tests check this after every event.
tested claim @steps.lining == @lined

// This fails if the budget no longer covers the lining that would come back.
pub fn undo() {
  // It saves nothing but the plan, so it can't touch the drill's progress.
  claim never uses Storage.set except [save]

  // A window that slept through another's change would otherwise undo that too.
  @saved.read_again()
  change(it => @steps.undo(edit it))
}

fn follow_other_window() {
  @steps.follow(@lined)
  update_terms()
}

pub fn move_speaker(place: Place) { change(it => it.move_speaker(place)) }
pub fn set_budget(metres: Budget) { change(it => it.set_budget(metres)) }
pub fn line(surface: Surface) { change(it => it.line(surface)) }
pub fn strip(surface: Surface) { change(it => it.strip(surface)) }
pub fn strip_all() { change(it => it.strip_all()) }
pub fn replace_lining(wanted: Lining) { change(it => it.replace_lining(wanted)) }

fn change<E>(make_change: fn(edit Plan) fails E) fails E {
  var changed = copy @saved.value
  make_change(edit changed)
  if changed != @saved.value { save(changed) }
  @steps.record(@lined)
  update_terms()
}

// The whole plan is saved as this window has it, so of two windows, the latest change wins.
fn save(latest: Plan) { @saved.set(latest) }
