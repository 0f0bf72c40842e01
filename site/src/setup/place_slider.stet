// Moving a person without the picture.
import ../rules/seating
import ../slider { Slider }
import ../words
import ./scene { Person }

pub view PlaceSlider(person: Person) {
  live place = scene.place_of(person)

  <label class="slider">
    <span><b>{person.label}</b> " {words.place(@place)}"</span>
    <Slider
      aria-label={person.label}
      aria-valuetext={words.place(@place)}
      max={seating.places.size - 1}
      position={Int(seating.places.find(@place) else 0)}
      on.slide={scene.put(person, seating.places[value])}
    />
  </label>
}
