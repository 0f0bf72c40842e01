// What a mirrored speaker shows, in words.
import ../picture/plane { Face, at, at_exact }
import ../rules/question { Question }
import ../rules/reflection { Path }
import ../rules/timing { Journey }
import ../words

pub fn of_mirror(question: Question) -> Text {
  match question.outcome {
    :heard(path) => of_path(path)
    :blocked(blockage) => "The dotted line from the mirrored speaker does cross this surface, "
      + "but {blockage.obstacle.structure.label} is in the way at the red cross. So no sound "
      + "gets through."
    :beyond_end(_) => "The dotted line from the mirrored speaker misses this surface. The angles "
      + "would only be equal at the red cross, which is past its end."
    :faces_away => "This surface faces away from one of them."
  }
}

fn of_path(path: Path) -> Text {
  journey = Journey(path)
  lengths = words.lengths(journey)
  "From the mirrored speaker, the path is one straight line of {lengths.full}, through the "
    + "bounce. The sound meets the surface and leaves it at {degrees(path)}°."
    + " The path is {lengths.extra} longer than the direct {lengths.direct}, so at "
    + "{timing.metres_per_second} m/s it arrives {journey.delay_ms} ms late."
}

// The angle between the surface and the sound.
fn degrees(path: Path) -> Text {
  (face, leg) = (Face(path.surface.edge), at(path.speaker) - at_exact(path.bounce))
  leg.dot(face.normal).atan2(leg.dot(face.along).abs()).to_degrees().to_fixed(0)
}
