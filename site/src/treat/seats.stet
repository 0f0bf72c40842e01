// The mark on each place, and how many there are of each kind.
import ../rules/treatment/congregation { Hearing, Seat }
import ../setup/saved_plan
import ./treatment

// On a phone the places are 4 px apart, so the shapes differ most in their height. The tallest
// stays below the paths that run along the floor.
table shape(hearing: Hearing) -> Str {
  :clear   => "M -1.8 -2.3 a 1.8 1.8 0 1 0 3.6 0 a 1.8 1.8 0 1 0 -3.6 0 Z"
  :echo    => "M -2.1 -0.5 L 0 -12.5 L 2.1 -0.5 Z"
  :cut_off => "M -1.6 -1 v -6.5 h 3.2 v 6.5 Z"
}

pub view Seats(seats: List<Seat>) {
  for seat in seats {
    hearing = seat.hearing(saved_plan.lined)
    is_picked = treatment.chosen is some(source) and seat.echoes.has(source.surface)
    <g
      class="seat"
      class.picked={is_picked}
      class.aside={treatment.chosen is not none and not is_picked}
      transform="translate({seat.place.x},{-seat.place.level.height})"
    >
      if is_picked {
        <rect class="underline" x="-2.5" y="0.5" width="5" height="5"/>
      }
      <path class="sign {hearing.name}" d={shape(hearing)}/>
    </g>
  }
}

// The counts are also the key to the marks.
pub view Counts() {
  <ul class="counts" aria-label="Places">
    for hearing in Hearing.all {
      <li>
        <svg viewBox="-3 -13 6 13" aria-hidden="true">
          <path class="sign {hearing.name}" d={shape(hearing)}/>
        </svg>
        "{hearing.label} "
        <b>"{treatment.congregation.count(saved_plan.lined, hearing)}"</b>
      </li>
    }
  </ul>
}
