// The ways to move the two people, which exploring and treating the hall share.
import page
import ../picture/frame { Frame }
import ../picture/marks { Pin }
import ../picture/padding { Padding }
import ../picture/stage { Stage }
import ../rules/seating
import ../slider { Slider }
import ../treat/treatment
import ./survey { Person }

// The hall with its lining, in which either person can be dragged.
pub view DraggableHall(frame: Frame, children: view()) {
  // If the hall was left in the middle of a drag, the end of that was never heard.
  task start_afresh { survey.forget_drag() }

  // On a phone, this box stays at the top and reaches the screen's edges.
  <div>
    <Stage
      frame={frame}
      label="A section through the hall. {survey.people.text()}"
      on.point={survey.drag_to(value.id, value.place)}
    >
      <Padding lined={treatment.lined}/>
      children()
      <Grips/>
    </Stage>
  </div>
}

// The rings can overlap, so a press on either takes whoever is nearer.
view Grips() {
  var aimed_at = Person.listener

  // A touch that starts here doesn't scroll. Not every browser takes that from a shape's styles.
  <g
    class="grips"
    on.pointerdown={if event.button == 0 { survey.grab(event.id, nearer(event)) }}
    on.pointermove={@aimed_at = nearer(event)}
    on.pointerup={survey.let_go(event.id)}
    on.pointercancel={survey.let_go(event.id)}
    on.touchmove={event.prevent_default()}
  >
    for person in Person.all {
      <Pin place={survey.waist(survey.place_of(person))}>
        <circle class="grip grip-{person.name}" class.aimed-at={person == @aimed_at} r="13"/>
      </Pin>
    }
  </g>
}

// Distances that differ by less than this many pixels are equal, but for the browser's rounding.
const tie = 0.05

fn nearer(event: PointerEvent) -> Person {
  if distance(event, :speaker) < distance(event, :listener) - tie { :speaker } else { :listener }
}

fn distance(event: PointerEvent, person: Person) -> F64 {
  ring = page.rect(".grip-{person.name}") else panic("both rings are drawn")
  (ring.x + ring.width / 2.0 - event.client_x).hypot(ring.y + ring.height / 2.0 - event.client_y)
}

pub view PlaceSlider(person: Person) {
  live place = survey.place_of(person)

  <label class="slider">
    <span><b>{person.label}</b> " {@place.text()}"</span>
    <Slider
      aria-label={person.label}
      aria-valuetext={@place.text()}
      max={seating.places.size - 1}
      position={Int(seating.places.find(@place) else 0)}
      on.slide={survey.put(person, seating.places[value])}
    />
  </label>
}
