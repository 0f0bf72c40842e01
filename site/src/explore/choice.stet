// The surface that she has chosen in "Explore the hall", and its mirror.
import ../explanation/showing
import ../picture/frame
import ../picture/mirror { image_of }
import ../rules/hall
import ../rules/question { Question }
import ../setup/saved_plan
import ../setup/scene
import ../setup/steady

// A surface stays chosen as people move, even once it has no path, since that shows why.
pub var name: Text? = none
pub live question = @name.map(it => Question(hall.surface_named(it), scene.people))
pub live is_lined = @question is some(it) and saved_plan.lined.has(it.surface)

pub live mirror = if @question is some(it) and it.outcome is not :faces_away and not @is_lined {
  @question
} else {
  none
}

pub live framing = frame.around(if @mirror is some(it) { [image_of(it)] } else { [] })

// Choosing the same surface again lets go of it.
pub fn choose(wanted: Text?) {
  @name = if @name == wanted { none } else { wanted }

  // A move may have left the caption taller than its words. The new ones shouldn't inherit that
  // blank space, which would push the rows away from them.
  steady.release_caption()

  // The new explanation may be shorter than the last, which mustn't scroll the page.
  if @name is not none {
    steady.hold_page()
    showing.bring_into_view()
  }
}
