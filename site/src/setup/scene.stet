// Where the two people are, and the paths between them. "Explore the hall" and "Treat the hall"
// both show these, and either can move someone.
import ../rules/seating { Place, Seating }
import ./saved_plan
import ./steady

pub table Person | label: Str {
  speaker        | "Speaker"
  listener       | "Listener"
}

// The speaker's place is saved with the lining, but the listener's isn't.
var listener = Place { level: :floor, x: 215 }
pub live people = Seating { speaker: saved_plan.speaker, listener: @listener }

pub live paths = saved_plan.lined.paths_between(@people.mouth(), @people.ear())

pub fn place_of(person: Person) -> Place {
  if person == :speaker { @people.speaker } else { @people.listener }
}

pub fn put(person: Person, place: Place) {
  steady.hold_page()
  steady.hold_caption()
  match person {
    :speaker => saved_plan.move_speaker(place)
    :listener => @listener = place
  }
}
