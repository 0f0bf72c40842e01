// Which surface a tap on the picture is meant for.
import ../picture/plane { Face, Vector }
import ../rules/round { Letter, Round }

// A tap can be this many decimetres from a surface, which is about a fingertip on a phone.
const reach = 25.0

pub data Target { letter: Letter, spot: Int }

pub fn target_at(round: Round, place: Vector) -> Target? {
  faces = Letter.all.map(letter => (letter, Face(round.question(letter).surface.edge)))
  (letter, face) = try faces.min_by(it => it.1.distance_to(place))
  if face.distance_to(place) > reach { return none }
  Target { letter, spot: face.nearest_spot(place) }
}
