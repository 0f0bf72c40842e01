// The speaker and the listener. Each is drawn round the point that sound leaves or reaches.
import ../rules/seating { Seating }
import ./plane { at }

// The speaker faces the listener. This is 1 if that's to the right, and -1 if it's to the left.
pub fn speaker_facing(people: Seating) -> Int {
  if people.speaker.x <= people.listener.x { 1 } else { -1 }
}

pub view People(people: Seating) {
  live way = speaker_facing(people)

  <g class="speaker" transform="translate({at(people.mouth()).text()})">
    <g transform="scale({@way} 1)"><StandingFigure/></g>
    <text class="name" y="-7">"Speaker"</text>
  </g>
  <g class="listener" transform="translate({at(people.ear()).text()})">
    <g transform="scale({-@way} 1)"><KneelingFigure/></g>
    <text class="name" y="-7">"Listener"</text>
  </g>
}

// Both figures face right.
pub view StandingFigure() {
  <g class="figure">
    <circle r="2.1"/>
    <path d="M -1.8 2.6 Q 0 1.8 1.6 2.8 L 3.4 5.6 L 5.8 3.6 L 6.4 4.6 L 3.2 7.8 L 2.2 6.8 L 3 16 H -3.4 Q -3.4 6 -1.8 2.6 Z"/>
  </g>
}

view KneelingFigure() {
  <g class="figure">
    <circle r="2"/>
    <path d="M -1.6 2.5 Q 0 1.8 1.4 2.8 L 2.2 7.2 Q 5.8 8 5.8 11 H -3.6 Q -3.8 5 -1.6 2.5 Z"/>
  </g>
}
