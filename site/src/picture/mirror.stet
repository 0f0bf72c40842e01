// The mirrored copy of the speaker. The dotted line from it is a line of sight and not a path of
// sound, so it does go through walls.
import ../rules/geometry { Edge }
import ../rules/question { Question }
import ./marks { Pin }
import ./people { StandingFigure, speaker_facing }
import ./plane { Face, Vector, at, at_exact, points }
import ./scenery { platform_points, room_points }

pub fn image_of(question: Question) -> Vector {
  Face(question.surface.edge).mirrored(at(question.seating.mouth()))
}

// The places to put a cross, where the line of sight fails. An obstacle on the way out is met in
// the mirrored hall, so it's crossed in both halls.
fn failures(question: Question) -> List<Vector> {
  match question.outcome {
    :blocked(blockage) => {
      (mouth, ear) = (at(question.seating.mouth()), at(question.seating.ear()))
      bounce = at_exact(blockage.bounce)
      (from, to) = if blockage.half == :outward { (mouth, bounce) } else { (bounce, ear) }
      hit = from + (to - from) * (F64(blockage.share.part) / F64(blockage.share.whole))
      if blockage.half == :back { [hit] } else { [hit, Face(question.surface.edge).mirrored(hit)] }
    }
    :beyond_end(point) => [at_exact(point)]
    :heard(_) | :faces_away => []
  }
}

// The SVG transform that mirrors a drawing in an edge.
fn mirroring(edge: Edge) -> Text {
  face = Face(edge)
  degrees = face.along.y.atan2(face.along.x).to_degrees()
  "translate({face.from.text()}) rotate({degrees}) scale(1 -1) rotate({-degrees}) translate({(-face.from).text()})"
}

// The hall as it would look in the surface, if that were a mirror with no ends.
pub view MirroredHall(question: Question) {
  live face = Face(question.surface.edge)
  live ends = [@face.spot(-2000), @face.spot(2000)]
  live depth = @face.normal * -2000.0

  <clipPath id="behind">
    <polygon points={points([@ends[0], @ends[1], @ends[1] + @depth, @ends[0] + @depth])}/>
  </clipPath>
  <g clip-path="url(#behind)">
    <g class="mirrored-hall" transform={mirroring(question.surface.edge)}>
      <polygon points={room_points}/>
      <polygon points={platform_points}/>
    </g>
  </g>
  <polyline class="guide" points={points(@ends)}/>
}

pub view MirroredSpeaker(question: Question, label: Str) {
  live people = question.seating
  live way = speaker_facing(@people)

  <polyline class="sight-line" points={points([image_of(question), at(@people.ear())])}/>
  <Pin class="image" place={image_of(question)}>
    <circle r="7"/>
    <text y="15">{label}</text>
  </Pin>
  <g
    class="copy"
    transform="{mirroring(question.surface.edge)} translate({at(@people.mouth()).text()}) scale({@way} 1)"
  >
    <StandingFigure/>
  </g>
  for i, place in failures(question) key i {
    <Pin class="failure" place={place}><path d="M -3 -3 L 3 3 M -3 3 L 3 -3"/></Pin>
  }
}
