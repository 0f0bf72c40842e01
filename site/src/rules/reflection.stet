// Where sound bounces off one surface on its way from the speaker to the listener.
import ./clearance { Leg, never_meet }
import ./geometry { Edge, ExactPoint, Point }
import ./hall { Surface }

// The page draws sound only from a Path, and only this file can make one.
pub type Path {
  pub readonly surface: Surface,
  pub readonly speaker: Point,
  pub readonly bounce: ExactPoint,
  pub readonly listener: Point,
}
  // It bounces once, on the side of its surface that faces the air, and at equal angles.
  claim faces(@surface.edge, @speaker) and faces(@surface.edge, @listener)
  claim lies_on(@surface.edge, @bounce)
  claim has_equal_angles(
    @surface.edge,
    bearing(@surface.edge, @speaker),
    @bounce,
    bearing(@surface.edge, @listener),
  )
  // It touches nothing else, on the way out or on the way back.
  claim touches_only(hall.surfaces, @surface, Leg { start: @speaker, end: @bounce })
  claim touches_only(hall.surfaces, @surface, Leg { start: @listener, end: @bounce })

// Where someone is as seen from an edge: how far along it, and how far in front of it.
data Bearing { reach: Int, height: Int }

fn bearing(edge: Edge, person: Point) -> Bearing {
  Bearing { reach: edge.reach_of(person), height: edge.height_of(person) }
}

spec fn faces(edge: Edge, person: Point) -> Bool { edge.height_of(person) > 0 }

spec fn lies_on(edge: Edge, point: ExactPoint) -> Bool {
  edge.exact_height_of(point) == 0
    and 0 < edge.exact_reach_of(point) < edge.squared_length() * point.scale
}

// The two legs rise from the surface at the same slope, in opposite directions along it.
spec fn has_equal_angles(
  edge: Edge,
  speaker: Bearing,
  bounce: ExactPoint,
  listener: Bearing,
) -> Bool {
  opaque
  run_before = edge.exact_reach_of(bounce) - speaker.reach * bounce.scale
  run_after = listener.reach * bounce.scale - edge.exact_reach_of(bounce)
  run_before * listener.height == run_after * speaker.height
}

spec fn touches_only(surfaces: [Surface], mirror: Surface, leg: Leg) -> Bool {
  every other in surfaces { other == mirror or never_meet(leg, other.edge) }
}

pub type Half = outward | back

// A bounce that would have had equal angles, if something weren't in the way.
pub data Blockage { bounce: ExactPoint, obstacle: Surface, half: Half }

pub type Outcome =
  | heard(Path)
  | blocked(Blockage)
  | beyond_end(ExactPoint)  // The angles are equal only at this point, which is off the surface.
  | faces_away

pub fn reflect(surface: Surface, speaker: Point, listener: Point) -> Outcome {
  claim if result is :heard(path) {
    path.surface == surface and path.speaker == speaker and path.listener == listener
  }

  edge = surface.edge
  if edge.height_of(speaker) <= 0 or edge.height_of(listener) <= 0 { return :faces_away }
  bounce = equal_angle_point(edge, bearing(edge, speaker), bearing(edge, listener))
  if not 0 < edge.exact_reach_of(bounce) < edge.squared_length() * bounce.scale {
    return :beyond_end(bounce)
  }

  if obstacle_to(hall.surfaces, surface, Leg { start: speaker, end: bounce }) is some(obstacle) {
    return :blocked(Blockage { bounce, obstacle, half: :outward })
  }

  if obstacle_to(hall.surfaces, surface, Leg { start: listener, end: bounce }) is some(obstacle) {
    return :blocked(Blockage { bounce, obstacle, half: :back })
  }

  :heard(Path { surface, speaker, bounce, listener })
}

// Every reflection that reaches the listener.
pub fn paths_between(speaker: Point, listener: Point) -> List<Path> {
  hall.surfaces.filter_map(surface => reflect(surface, speaker, listener).path())
}

// Whether the direct sound gets through.
pub fn is_in_sight(speaker: Point, listener: Point) -> Bool {
  hall.surfaces.all(surface => Leg { start: speaker, end: listener.exact() }.clears(surface.edge))
}

pub fn Outcome.path(self) -> Path? {
  if self is :heard(path) { path } else { none }
}

// The bounce divides the way along the surface as the two people's distances from it do, so it's
// nearer to whoever is closer.
fn equal_angle_point(edge: Edge, speaker: Bearing, listener: Bearing) -> ExactPoint {
  require speaker.height > 0, listener.height > 0
  claim edge.exact_height_of(result) == 0 and has_equal_angles(edge, speaker, result, listener)

  reach = speaker.reach * listener.height + listener.reach * speaker.height
  edge.point_along(reach, edge.squared_length() * (speaker.height + listener.height))
}

fn obstacle_to(surfaces: [Surface], mirror: Surface, leg: Leg) -> Surface? {
  claim if result is none { touches_only(surfaces, mirror, leg) }

  surfaces.first_where(other => other != mirror and not leg.clears(other.edge))
}
