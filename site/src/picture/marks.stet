// What's drawn on a surface: its highlight, its letter, and marks.
import ../rules/geometry { Edge }
import ./plane { Face, Vector, points }

// Its children are drawn round `place`, at a size that suits the screen.
pub view Pin(place: Vector, children: view(), ...g) {
  <g transform="translate({place.text()})" ...><g class="pin">children()</g></g>
}

pub view Highlight(edge: Edge) {
  live face = Face(edge)

  <polyline class="highlight" points={points([@face.from, @face.to])}/>
}

// The letter is near one end, since in the middle it would invite a tap there.
pub view Tag(edge: Edge, letter: Str, is_ruled_out: Bool) {
  live face = Face(edge)

  <Pin class="tag" class.ruled-out={is_ruled_out} place={@face.spot(7)}>
    <g transform="translate({(@face.normal * -7.0).text()})">
      <circle r="5"/>
      <text y="2.2">{letter}</text>
    </g>
  </Pin>
}

pub view Mark(edge: Edge, spot: Int) {
  <Pin class="mark" place={Face(edge).spot(spot)}><circle r="3"/></Pin>
}

// A line that's square to the surface, to judge the two angles against.
pub view Normal(edge: Edge, spot: Int) {
  live face = Face(edge)
  live foot = @face.spot(spot)

  <polyline
    class="normal"
    points={points([@foot, @foot + @face.normal * 400.0])}
    clip-path="url(#air)"
  />
}
