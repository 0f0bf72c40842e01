// Where sound bounces off one surface on its way from the speaker to the listener.
import ./clearance { Half, Leg, Share, is_clear_until, never_meet, touches_at }
import ./geometry { Edge, ExactPoint, Point, height, reach }
import ./hall { Surface }

part proofs/reflection

// The page draws sound only from a Path, and only this file can make one.
pub type Path {
  pub readonly surface: Surface,
  pub readonly speaker: Point,
  pub readonly bounce: ExactPoint,
  pub readonly listener: Point,
}
  // It bounces once, on the side of its surface that faces the air, and at equal angles.
  claim faces(@surface.edge, @speaker) and faces(@surface.edge, @listener)
  claim lies_on(@surface.edge, @bounce)
  claim has_equal_angles(
    @surface.edge,
    bearing(@surface.edge, @speaker),
    @bounce,
    bearing(@surface.edge, @listener),
  )
  // It touches nothing else, on the way out or on the way back.
  claim touches_only(hall.surfaces, @surface, Leg { start: @speaker, end: @bounce })
  claim touches_only(hall.surfaces, @surface, Leg { start: @listener, end: @bounce })

// Where someone is as seen from an edge: how far along it, and how far in front of it.
data Bearing { reach: Int, height: Int }

fn bearing(edge: Edge, person: Point) -> Bearing {
  claim result.reach == reach(edge, person.exact().unlimited())
  claim result.height == height(edge, person.exact().unlimited())

  Bearing { reach: edge.reach_of(person), height: edge.height_of(person) }
}

spec fn faces(edge: Edge, person: Point) -> Bool { edge.height_of(person) > 0 }

spec fn lies_on(edge: Edge, point: ExactPoint) -> Bool {
  height(edge, point.unlimited()) == 0
    and 0 < reach(edge, point.unlimited()) < edge.squared_length() * point.scale
}

// The two legs rise from the surface at the same slope, in opposite directions along it.
spec fn has_equal_angles(
  edge: Edge,
  speaker: Bearing,
  bounce: ExactPoint,
  listener: Bearing,
) -> Bool {
  opaque
  run_before = reach(edge, bounce.unlimited()) - speaker.reach * bounce.scale
  run_after = listener.reach * bounce.scale - reach(edge, bounce.unlimited())
  run_before * listener.height == run_after * speaker.height
}

spec fn touches_only(surfaces: [Surface], mirror: Surface, leg: Leg) -> Bool {
  every other in surfaces { other == mirror or never_meet(leg, other.edge) }
}

spec fn gets_as_far(
  surfaces: [Surface],
  mirror: Surface,
  leg: Leg,
  half: Half,
  share: Share,
) -> Bool {
  every other in surfaces {
    other == mirror or is_clear_until(leg, half, share, other.edge)
  }
}

// A bounce that would have had equal angles, if something weren't in the way. `obstacle` is the
// first thing that the sound meets, when it has gone `share` of this half of its journey.
pub data Blockage { bounce: ExactPoint, obstacle: Surface, half: Half, share: Share }

pub type Outcome =
  | heard(Path)
  | blocked(Blockage)
  | beyond_end(ExactPoint)  // The angles are equal only at this point, which is off the surface.
  | faces_away

// Whether an outcome is the truth about this surface and these people.
pub spec fn is_true_of(
  outcome: Outcome,
  surface: Surface,
  speaker: Point,
  listener: Point,
) -> Bool {
  opaque
  edge = surface.edge
  match outcome {
    :heard(path) =>
      path.surface == surface and path.speaker == speaker and path.listener == listener
    :blocked(blockage) => would_bounce_at(edge, speaker, blockage.bounce, listener)
      and lies_on(edge, blockage.bounce)
      and is_first_in_the_way(blockage, surface, speaker, listener)
    :beyond_end(point) =>
      would_bounce_at(edge, speaker, point, listener) and not lies_on(edge, point)
    :faces_away => not faces(edge, speaker) or not faces(edge, listener)
  }
}

// Sound can get from the speaker to the listener by one bounce, anywhere on this surface. This
// doesn't depend on how the bounce is looked for.
pub spec fn has_path(surface: Surface, speaker: Point, listener: Point) -> Bool {
  opaque
  any bounce: ExactPoint { is_path(surface, speaker, bounce, listener) }
}

spec fn is_path(surface: Surface, speaker: Point, bounce: ExactPoint, listener: Point) -> Bool {
  would_bounce_at(surface.edge, speaker, bounce, listener)
    and lies_on(surface.edge, bounce)
    and touches_only(hall.surfaces, surface, Leg { start: speaker, end: bounce })
    and touches_only(hall.surfaces, surface, Leg { start: listener, end: bounce })
}

// No path is ever missed: a true outcome is only silent where there's none to find.
pub proof fn is_heard_if_possible(
  outcome: Outcome,
  surface: Surface,
  speaker: Point,
  listener: Point,
) {
  require is_true_of(outcome, surface, speaker, listener)
  claim (outcome is :heard(_)) == has_path(surface, speaker, listener)

  if outcome is :heard(path) {
    // The path that was found is itself the one that has to exist.
    prove is_path(surface, speaker, path.bounce, listener)
  } else {
    prove every bounce: ExactPoint { not is_path(surface, speaker, bounce, listener) } by {
      no_other_bounce(outcome, surface, speaker, bounce, listener)
    }
  }
}

// The angles are equal at this point of the edge's line, and both people are in front of it.
spec fn would_bounce_at(edge: Edge, speaker: Point, point: ExactPoint, listener: Point) -> Bool {
  faces(edge, speaker)
    and faces(edge, listener)
    and height(edge, point.unlimited()) == 0
    and has_equal_angles(edge, bearing(edge, speaker), point, bearing(edge, listener))
}

// The way back is only blamed if the way out is clear.
spec fn is_first_in_the_way(
  blockage: Blockage,
  mirror: Surface,
  speaker: Point,
  listener: Point,
) -> Bool {
  (out, home) =
    (Leg { start: speaker, end: blockage.bounce }, Leg { start: listener, end: blockage.bounce })
  stops(hall.surfaces, mirror, out, :outward, blockage)
    or (touches_only(hall.surfaces, mirror, out)
      and stops(hall.surfaces, mirror, home, :back, blockage))
}

// The sound meets the obstacle just where the blockage says, and has met nothing before that.
spec fn stops(
  surfaces: [Surface],
  mirror: Surface,
  leg: Leg,
  half: Half,
  blockage: Blockage,
) -> Bool {
  blockage.bounce == leg.end
    and blockage.half == half
    and surfaces.has(blockage.obstacle)
    and blockage.obstacle != mirror
    and touches_at(leg, half, blockage.share, blockage.obstacle.edge)
    and gets_as_far(surfaces, mirror, leg, half, blockage.share)
}

pub fn reflect(surface: Surface, speaker: Point, listener: Point) -> Outcome {
  claim is_true_of(result, surface, speaker, listener)
  claim (result is :heard(_)) == has_path(surface, speaker, listener) by {
    is_heard_if_possible(result, surface, speaker, listener)
  }

  edge = surface.edge
  if edge.height_of(speaker) <= 0 or edge.height_of(listener) <= 0 { return :faces_away }
  bounce = equal_angle_point(edge, bearing(edge, speaker), bearing(edge, listener))
  if not 0 < edge.exact_reach_of(bounce) < edge.squared_length() * bounce.scale {
    return :beyond_end(bounce)
  }

  (outward, back) = (Leg { start: speaker, end: bounce }, Leg { start: listener, end: bounce })
  if first_blockage(hall.surfaces, surface, outward, :outward) is some(it) { return :blocked(it) }
  if first_blockage(hall.surfaces, surface, back, :back) is some(it) { return :blocked(it) }
  :heard(Path { surface, speaker, bounce, listener })
}

// Every reflection that reaches the listener.
pub fn paths_between(speaker: Point, listener: Point) -> List<Path> {
  claim every path in result {
    path.speaker == speaker and path.listener == listener and hall.surfaces.has(path.surface)
  }

  claim every surface in hall.surfaces {
    if has_path(surface, speaker, listener) { result.any(path => path.surface == surface) }
  }

  hall.surfaces.filter_map(surface => reflect(surface, speaker, listener).path())
}

// Whether the direct sound gets through.
pub fn is_in_sight(speaker: Point, listener: Point) -> Bool {
  claim result == every surface in hall.surfaces {
    never_meet(Leg { start: speaker, end: listener.exact() }, surface.edge)
  }

  hall.surfaces.all(surface => Leg { start: speaker, end: listener.exact() }.clears(surface.edge))
}

pub fn Outcome.path(self) -> Path? {
  if self is :heard(path) { path } else { none }
}

// The bounce divides the way along the surface as the two people's distances from it do, so it's
// nearer to whoever is closer.
fn equal_angle_point(edge: Edge, speaker: Bearing, listener: Bearing) -> ExactPoint {
  require speaker.height > 0, listener.height > 0
  claim height(edge, result.unlimited()) == 0 and has_equal_angles(edge, speaker, result, listener)

  part = speaker.reach * listener.height + listener.reach * speaker.height
  edge.point_along(part, edge.squared_length() * (speaker.height + listener.height))
}

fn first_blockage(surfaces: [Surface], mirror: Surface, leg: Leg, half: Half) -> Blockage? {
  claim match result {
    some(it) => stops(surfaces, mirror, leg, half, it)
    none => touches_only(surfaces, mirror, leg)
  }

  var first: Blockage? = none
  for done, obstacle in surfaces {
    invariant match first {
      some(it) => stops(surfaces[..done], mirror, leg, half, it)
      none => touches_only(surfaces[..done], mirror, leg)
    }

    if obstacle == mirror { continue }
    share = leg.first_touch(half, obstacle.edge) else continue
    if first is some(other) and not share.is_before(other.share) { continue }
    first = Blockage { bounce: leg.end, obstacle, half, share }
  }

  first
}
