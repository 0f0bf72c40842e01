// The lemmas behind the claim that no path is missed.
part of reflection

// If the bounce that was found fails, so does any other, since it can only be the same point.
proof fn no_other_bounce(
  outcome: Outcome,
  surface: Surface,
  speaker: Point,
  bounce: ExactPoint,
  listener: Point,
) {
  require is_true_of(outcome, surface, speaker, listener), outcome is not :heard(_)
  claim not is_path(surface, speaker, bounce, listener)

  edge = surface.edge
  if not would_bounce_at(edge, speaker, bounce, listener) { return }
  if outcome is :beyond_end(point) {
    // It's past the end too, at whatever scale it's written.
    bounce_is_unique(edge, speaker, point, bounce, listener)
    is_between_at_any_scale(
      reach(edge, bounce.unlimited()),
      bounce.scale,
      reach(edge, point.unlimited()),
      point.scale,
      edge.squared_length(),
    )
  }

  if outcome is :blocked(blockage) {
    bounce_is_unique(edge, speaker, blockage.bounce, bounce, listener)
    leg = Leg {
      start: if blockage.half == :outward { speaker } else { listener },
      end: blockage.bounce,
    }

    clearance.touches_at_any_scale(
      leg, bounce, blockage.half, blockage.share, blockage.obstacle.edge,
    )
  }
}

proof fn bounce_is_unique(
  edge: Edge,
  speaker: Point,
  a: ExactPoint,
  b: ExactPoint,
  listener: Point,
) {
  require would_bounce_at(edge, speaker, a, listener), would_bounce_at(edge, speaker, b, listener)
  claim reach(edge, a.unlimited()) * b.scale == reach(edge, b.unlimited()) * a.scale
  claim geometry.is_same_point(a, b)

  same_angles_same_reach(edge, bearing(edge, speaker), a, b, bearing(edge, listener))
  same_measures_same_point(edge, a, b)
}

proof fn same_angles_same_reach(
  edge: Edge,
  from: Bearing,
  a: ExactPoint,
  b: ExactPoint,
  to: Bearing,
) {
  require from.height > 0, to.height > 0
  require has_equal_angles(edge, from, a, to), has_equal_angles(edge, from, b, to)
  claim reach(edge, a.unlimited()) * b.scale == reach(edge, b.unlimited()) * a.scale

  // Both reaches come to the same fraction.
  solve_for_reach(edge, from, a, to)
  solve_for_reach(edge, from, b, to)
}

proof fn solve_for_reach(edge: Edge, from: Bearing, bounce: ExactPoint, to: Bearing) {
  require has_equal_angles(edge, from, bounce, to)
  claim reach(edge, bounce.unlimited()) * (from.height + to.height)
    == (from.reach * to.height + to.reach * from.height) * bounce.scale
}

proof fn same_measures_same_point(edge: Edge, a: ExactPoint, b: ExactPoint) {
  require height(edge, a.unlimited()) == 0, height(edge, b.unlimited()) == 0
  require reach(edge, a.unlimited()) * b.scale == reach(edge, b.unlimited()) * a.scale
  claim geometry.is_same_point(a, b)

  geometry.measures_locate_a_point(edge, a.unlimited())
  geometry.measures_locate_a_point(edge, b.unlimited())
  squared = edge.squared_length()
  prove squared > 0
  prove (a.x * b.scale - b.x * a.scale) * squared == 0
  prove (a.y * b.scale - b.y * a.scale) * squared == 0
}

proof fn is_between_at_any_scale(a: Int, scale: Int, b: Int, other_scale: Int, limit: Int) {
  require scale > 0, other_scale > 0, a * other_scale == b * scale
  claim if 0 < a < limit * scale { 0 < b < limit * other_scale }
}
