// Sound's way through the hall. It's only ever drawn from a Path, which is proved to be a true one.
import ../rules/reflection { Path }
import ./marks { Pin }
import ./plane { Face, Vector, at, at_exact, points }

// The class that colours a reflection by whether it's an echo.
pub fn tone(is_echo: Bool) -> Literal {
  if is_echo { "tone-echo" } else { "tone-early" }
}

pub view Ray(path: Path) {
  live speaker = at(path.speaker)
  live bounce = at_exact(path.bounce)
  live listener = at(path.listener)
  live face = Face(path.surface.edge)

  <polyline class="ray" points={points([@speaker, @bounce, @listener])}/>
  <Arrow from={@speaker} to={@bounce}/>
  <Arrow from={@bounce} to={@listener}/>
  <Pin place={@bounce}>
    <path
      class="angles"
      d={equal_angles(@face, (@speaker - @bounce).unit(), (@listener - @bounce).unit())}
    />
    <circle class="bounce" r="1.7"/>
  </Pin>
}

view Arrow(from: Vector, to: Vector) {
  live degrees = (to.y - from.y).atan2(to.x - from.x).to_degrees()

  <Pin place={(from + to) / 2.0}>
    <path class="arrow" d="M 2.5 0 L -2 1.8 V -1.8 Z" transform="rotate({@degrees.round_to(1)})"/>
  </Pin>
}

// Two wedges, each between the surface and one leg of the path.
fn equal_angles(face: Face, a: Vector, b: Vector) -> Text {
  (ahead, behind) = if a.dot(face.along) > b.dot(face.along) { (a, b) } else { (b, a) }
  wedge(face.along, ahead) + wedge(behind, -face.along)
}

// The sector that goes anticlockwise from one direction to another.
fn wedge(from: Vector, to: Vector) -> Text {
  radius = 10.0
  "M 0 0 L {(from * radius).text()} A {radius} {radius} 0 0 0 {(to * radius).text()} Z "
}
