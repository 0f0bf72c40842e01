// Where sound bounces off one surface on its way from the speaker to the listener.
import ./clearance { Half, Leg, Share, is_clear_until, never_meet }
import ./geometry { Edge, ExactPoint, Point }
import ./hall { Surface }

// The page draws sound only from a Path, and only this file can make one.
pub type Path {
  pub readonly surface: Surface,
  pub readonly speaker: Point,
  pub readonly bounce: ExactPoint,
  pub readonly listener: Point,
}
  // It bounces once, on the side of its surface that faces the air, and at equal angles.
  claim faces(@surface.edge, @speaker) and faces(@surface.edge, @listener)
  claim lies_on(@surface.edge, @bounce)
  claim has_equal_angles(
    @surface.edge,
    bearing(@surface.edge, @speaker),
    @bounce,
    bearing(@surface.edge, @listener),
  )
  // It touches nothing else, on the way out or on the way back.
  claim touches_only(hall.surfaces, @surface, Leg { start: @speaker, end: @bounce })
  claim touches_only(hall.surfaces, @surface, Leg { start: @listener, end: @bounce })

// Where someone is as seen from an edge: how far along it, and how far in front of it.
data Bearing { reach: Int, height: Int }

fn bearing(edge: Edge, person: Point) -> Bearing {
  Bearing { reach: edge.reach_of(person), height: edge.height_of(person) }
}

spec fn faces(edge: Edge, person: Point) -> Bool { edge.height_of(person) > 0 }

spec fn lies_on(edge: Edge, point: ExactPoint) -> Bool {
  edge.exact_height_of(point) == 0
    and 0 < edge.exact_reach_of(point) < edge.squared_length() * point.scale
}

// The two legs rise from the surface at the same slope, in opposite directions along it.
spec fn has_equal_angles(
  edge: Edge,
  speaker: Bearing,
  bounce: ExactPoint,
  listener: Bearing,
) -> Bool {
  opaque
  run_before = edge.exact_reach_of(bounce) - speaker.reach * bounce.scale
  run_after = listener.reach * bounce.scale - edge.exact_reach_of(bounce)
  run_before * listener.height == run_after * speaker.height
}

spec fn touches_only(surfaces: [Surface], mirror: Surface, leg: Leg) -> Bool {
  every other in surfaces { other == mirror or never_meet(leg, other.edge) }
}

spec fn gets_as_far(
  surfaces: [Surface],
  mirror: Surface,
  leg: Leg,
  half: Half,
  share: Share,
) -> Bool {
  every other in surfaces {
    other == mirror or is_clear_until(leg, half, share, other.edge)
  }
}

// A bounce that would have had equal angles, if something weren't in the way. `obstacle` is the
// first thing that the sound meets, when it has gone `share` of this half of its journey.
pub data Blockage { bounce: ExactPoint, obstacle: Surface, half: Half, share: Share }

pub type Outcome =
  | heard(Path)
  | blocked(Blockage)
  | beyond_end(ExactPoint)  // The angles are equal only at this point, which is off the surface.
  | faces_away

pub fn reflect(surface: Surface, speaker: Point, listener: Point) -> Outcome {
  claim if result is :heard(path) {
    path.surface == surface and path.speaker == speaker and path.listener == listener
  }

  // Sound gets from the speaker to a blockage without touching anything else on the way.
  claim if result is :blocked(blockage) {
    (out, home) =
      (Leg { start: speaker, end: blockage.bounce }, Leg { start: listener, end: blockage.bounce })
    match blockage.half {
      :outward => gets_as_far(hall.surfaces, surface, out, :outward, blockage.share)
      :back => touches_only(hall.surfaces, surface, out)
        and gets_as_far(hall.surfaces, surface, home, :back, blockage.share)
    }
  }

  edge = surface.edge
  if edge.height_of(speaker) <= 0 or edge.height_of(listener) <= 0 { return :faces_away }
  bounce = equal_angle_point(edge, bearing(edge, speaker), bearing(edge, listener))
  if not 0 < edge.exact_reach_of(bounce) < edge.squared_length() * bounce.scale {
    return :beyond_end(bounce)
  }

  (outward, back) = (Leg { start: speaker, end: bounce }, Leg { start: listener, end: bounce })
  if first_blockage(hall.surfaces, surface, outward, :outward) is some(it) { return :blocked(it) }
  if first_blockage(hall.surfaces, surface, back, :back) is some(it) { return :blocked(it) }
  :heard(Path { surface, speaker, bounce, listener })
}

// Every reflection that reaches the listener.
pub fn paths_between(speaker: Point, listener: Point) -> List<Path> {
  hall.surfaces.filter_map(surface => reflect(surface, speaker, listener).path())
}

// Whether the direct sound gets through.
pub fn is_in_sight(speaker: Point, listener: Point) -> Bool {
  hall.surfaces.all(surface => Leg { start: speaker, end: listener.exact() }.clears(surface.edge))
}

pub fn Outcome.path(self) -> Path? {
  if self is :heard(path) { path } else { none }
}

// The bounce divides the way along the surface as the two people's distances from it do, so it's
// nearer to whoever is closer.
fn equal_angle_point(edge: Edge, speaker: Bearing, listener: Bearing) -> ExactPoint {
  require speaker.height > 0, listener.height > 0
  claim edge.exact_height_of(result) == 0 and has_equal_angles(edge, speaker, result, listener)

  reach = speaker.reach * listener.height + listener.reach * speaker.height
  edge.point_along(reach, edge.squared_length() * (speaker.height + listener.height))
}

fn first_blockage(surfaces: [Surface], mirror: Surface, leg: Leg, half: Half) -> Blockage? {
  claim match result {
    some(it) => it.bounce == leg.end
      and it.half == half
      and gets_as_far(surfaces, mirror, leg, half, it.share)
    none => touches_only(surfaces, mirror, leg)
  }

  var first: Blockage? = none
  for done, obstacle in surfaces {
    invariant match first {
      some(it) => it.bounce == leg.end
        and it.half == half
        and gets_as_far(surfaces[..done], mirror, leg, half, it.share)
      none => touches_only(surfaces[..done], mirror, leg)
    }

    if obstacle == mirror { continue }
    share = leg.first_touch(half, obstacle.edge) else continue
    if first is some(other) and not share.is_before(other.share) { continue }
    first = Blockage { bounce: leg.end, obstacle, half, share }
  }

  first
}
