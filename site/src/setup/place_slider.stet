// Moving a person without the picture.
import ../rules/seating
import ../slider { Slider }
import ./scene { Person }

pub view PlaceSlider(person: Person) {
  live place = scene.place_of(person)

  <label class="slider">
    <span><b>{person.label}</b> " {@place.text()}"</span>
    <Slider
      aria-label={person.label}
      aria-valuetext={@place.text()}
      max={seating.places.size - 1}
      position={Int(seating.places.find(@place) else 0)}
      on.slide={scene.put(person, seating.places[value])}
    />
  </label>
}
