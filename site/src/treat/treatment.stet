// The state of her treatment of the hall, which the open hall shows too.
import storage
import ../rules/hall { Surface }
import ../rules/seating { Place }
import ../rules/treatment/congregation { Congregation }
import ../rules/treatment/plan { Budget, Plan, read_saved }

live saved = storage.slot("plan", Plan(), from_text: text => read_saved(text))

pub live speaker = @saved.value.speaker
pub live budget = @saved.value.budget
pub live lined = @saved.value.lining

pub live listeners = Congregation(@speaker)
pub live sources = @listeners.sources(@lined)

// A surface is only picked out while it has a row, since that's where she can let go of it.
var chosen_name: Text? = none
pub live chosen = @sources.first_where(source => source.surface.name == @chosen_name)

pub fn choose(name: Text) {
  @chosen_name = if @chosen_name == name { none } else { name }
}

pub fn move_speaker(place: Place) { change(it => it.move_speaker(place)) }
pub fn set_budget(metres: Budget) { change(it => it.set_budget(metres)) }
pub fn line(surface: Surface) { change(it => it.line(surface)) }
pub fn strip(surface: Surface) { change(it => it.strip(surface)) }
pub fn strip_all() { change(it => it.strip_all()) }

fn change<E>(make_change: fn(edit Plan) fails E) fails E {
  var changed = copy @saved.value
  make_change(edit changed)
  if changed != @saved.value { save(changed) }
}

// The whole plan is saved as this window has it, so of two windows, the latest change wins.
fn save(latest: Plan) { @saved.set(latest) }
