// Moving a person by dragging them in the picture.
import page
import ../picture/frame { Frame }
import ../picture/lined_surfaces { LinedSurfaces }
import ../picture/marks { Pin }
import ../picture/plane { Vector }
import ../picture/stage { Pointer, Stage }
import ../rules/seating { Place }
import ../words
import ./saved_plan
import ./scene { Person }

// The picture holds still during a drag, or the hall would slide about under the pointer.
data Drag { pointer: Int, person: Person, still: Frame }

// The hall with its lining, in which either person can be dragged.
pub view DraggableHall(frame: Frame, children: view()) {
  // A drag belongs to the pointer that began it, and other fingers are ignored until it's over.
  var drag: Drag? = none
  var aimed_at = Person.listener

  fn grab(event: PointerEvent) {
    if event.button == 0 and @drag is none {
      @drag = Drag { pointer: event.id, person: nearer(event), still: frame }
    }
  }

  fn follow(pointer: Pointer) {
    if @drag is some(held) and held.pointer == pointer.id {
      scene.put(held.person, nearest_place(pointer.place))
    }
  }

  fn let_go(event: PointerEvent) {
    if @drag?.pointer == event.id { @drag = none }
  }

  // On a phone, this box stays at the top and reaches the screen's edges.
  <div>
    <Stage
      frame={@drag?.still else frame}
      label={words.hall_with(scene.people)}
      on.point={follow(value)}
    >
      <LinedSurfaces lined={saved_plan.lined}/>
      children()
      // A touch that starts here doesn't scroll. Not every browser takes that from a shape's
      // styles.
      <g
        class="grips"
        on.pointerdown={grab(event)}
        on.pointermove={@aimed_at = nearer(event)}
        on.pointerup={let_go(event)}
        on.pointercancel={let_go(event)}
        on.touchmove={event.prevent_default()}
      >
        for person in Person.all {
          <Pin place={waist(scene.place_of(person))}>
            <circle class="grip grip-{person.name}" class.aimed-at={person == @aimed_at} r="13"/>
          </Pin>
        }
      </g>
    </Stage>
  </div>
}

// A person is held by the waist, which is the middle of their ring.
fn waist(place: Place) -> Vector { Vector { x: F64(place.x), y: F64(-place.level.height - 8) } }

fn nearest_place(target: Vector) -> Place {
  seating.places.min_by(place => (waist(place) - target).length()) else panic("the hall has places")
}

// Distances that differ by less than this many pixels are equal, but for the browser's rounding.
const tie = 0.05

// The rings can overlap, so a press on either takes whoever is nearer.
fn nearer(event: PointerEvent) -> Person {
  if distance(event, :speaker) < distance(event, :listener) - tie { :speaker } else { :listener }
}

fn distance(event: PointerEvent, person: Person) -> F64 {
  ring = page.rect(".grip-{person.name}") else panic("both rings are drawn")
  (ring.x + ring.width / 2.0 - event.client_x).hypot(ring.y + ring.height / 2.0 - event.client_y)
}
