// The state of the open hall, where people can be put anywhere and every reflection is shown.
import ../caption
import ../picture/frame { Frame }
import ../picture/mirror { image_of }
import ../picture/plane { Vector }
import ../rules/hall
import ../rules/question { Question }
import ../rules/seating { Place, Seating }
import ../treat/treatment
import ./steady

pub table Person | label: Str {
  speaker        | "Speaker"
  listener       | "Listener"
}

// The speaker's place is saved with the lining, but the listener's isn't.
var listener = Place { level: :floor, x: 215 }
pub live people = Seating { speaker: treatment.speaker, listener: @listener }

pub live paths = treatment.lined.paths_between(@people.mouth(), @people.ear())

// The name of the surface whose mirror is shown. It stays chosen as people move, even once it has
// no path, since that shows why.
pub var chosen: Text? = none
pub live question = @chosen.map(name => Question(hall.surface_named(name), @people))
pub live is_chosen_lined = @question is some(it) and treatment.lined.has(it.surface)

pub live mirror = if @question is some(it)
    and it.outcome is not :faces_away
    and not @is_chosen_lined {
  @question
} else {
  none
}

// The picture holds still during a drag, or the hall would slide about under the pointer.
data Drag { pointer: Int, person: Person, still: Frame }

var drag: Drag? = none

pub live framing =
  @drag?.still else frame.around(if @mirror is some(it) { [image_of(it)] } else { [] })

pub fn place_of(person: Person) -> Place {
  if person == :speaker { @people.speaker } else { @people.listener }
}

pub fn put(person: Person, place: Place) {
  steady.hold()
  match person {
    :speaker => treatment.move_speaker(place)
    :listener => @listener = place
  }
}

// A drag belongs to the pointer that began it, and other fingers are ignored until it's over.
pub fn grab(pointer: Int, person: Person) {
  if @drag is none { @drag = Drag { pointer, person, still: @framing } }
}

pub fn let_go(pointer: Int) {
  if @drag?.pointer == pointer { forget_drag() }
}

pub fn forget_drag() { @drag = none }

pub fn drag_to(pointer: Int, target: Vector) {
  held = @drag else return
  if held.pointer != pointer { return }
  if seating.places.min_by(place => (waist(place) - target).length()) is some(nearest) {
    put(held.person, nearest)
  }
}

pub fn waist(place: Place) -> Vector { Vector { x: F64(place.x), y: F64(-place.level.height - 8) } }

pub fn choose(name: Text?) {
  @chosen = if @chosen == name { none } else { name }

  // The new explanation may be shorter than the last, which mustn't scroll the page either.
  if @chosen is not none {
    steady.hold()
    caption.bring_into_view()
  }

  steady.release_caption()
}
