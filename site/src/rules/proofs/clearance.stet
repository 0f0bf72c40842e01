// The lemmas behind the claims in clearance.stet.
part of clearance

// A blend of two numbers that have the same sign has that sign too.
proof fn blend_keeps_sign(a: Int, b: Int, part: Int, whole: Int) {
  require 0 <= part <= whole, whole > 0
  claim if a > 0 and b > 0 { (whole - part) * a + part * b > 0 }
  claim if a < 0 and b < 0 { (whole - part) * a + part * b < 0 }
  claim if a >= 0 and b >= 0 { (whole - part) * a + part * b >= 0 }
}

proof fn spans_differ(start: Int, end: Int, scale: Int, from: Int, to: Int, places: Places) {
  require scale > 0
  claim if are_apart(start, end, scale, from, to) { not agree(start, end, scale, from, to, places) }

  (low, high) = (min(from, to), max(from, to))

  // A place on the leg stays below `low` or above `high`, and a place on the edge stays between
  // them.
  blend_keeps_sign((start - low) * scale, end - low * scale, places.step, places.steps)
  blend_keeps_sign((start - high) * scale, end - high * scale, places.step, places.steps)
  blend_keeps_sign((from - low) * scale, (to - low) * scale, places.at, places.steps)
  blend_keeps_sign((high - from) * scale, (high - to) * scale, places.at, places.steps)
}

proof fn leg_stays_on_one_side(leg: Leg, edge: Edge, places: Places) {
  claim if have_same_sign(edge.height_of(leg.start), edge.exact_height_of(leg.end)) {
    not coincide(leg, edge, places)
  }

  blend_keeps_sign(
    edge.height_of(leg.start) * leg.end.scale,
    edge.exact_height_of(leg.end),
    places.step,
    places.steps,
  )
}

proof fn edge_stays_on_one_side(leg: Leg, edge: Edge, places: Places) {
  claim if have_same_sign(leg.side_of(edge.from), leg.side_of(edge.to)) {
    not coincide(leg, edge, places)
  }

  (start, end, at, steps) = (leg.start, leg.end, places.at, places.steps)
  (dx, dy) = (end.x - start.x * end.scale, end.y - start.y * end.scale)
  x = (steps - at) * edge.from.x + at * edge.to.x - steps * start.x
  y = (steps - at) * edge.from.y + at * edge.to.y - steps * start.y
  blend_keeps_sign(leg.side_of(edge.from), leg.side_of(edge.to), at, steps)

  // So the place on the edge is off the leg's line, and yet a shared place would be on that line.
  prove (steps - at) * leg.side_of(edge.from) + at * leg.side_of(edge.to) == dx * y - dy * x
  if coincide(leg, edge, places) { parallel(x, y, end.scale, dx, dy, places.step) }
}

// If a multiple of (x, y) is a multiple of (dx, dy), the two are parallel.
proof fn parallel(x: Int, y: Int, scale: Int, dx: Int, dy: Int, step: Int) {
  require scale > 0, x * scale == dx * step, y * scale == dy * step
  claim dx * y == dy * x
}

proof fn shared_place_is_on_edge(leg: Leg, half: Half, edge: Edge, places: Places) {
  spec from = leg.course(half).0
  spec to = leg.course(half).1
  spec length = edge.squared_length() * from.scale
  claim if coincide(leg, edge, places) {
    is_within(edge.exact_height_of(from), edge.exact_height_of(to), 0, half, places)
      and is_within(edge.exact_reach_of(from), edge.exact_reach_of(to), length, half, places)
  }

  // The shared place is `at / steps` of the way along the edge, and so is between its ends.
  (start, end) = (edge.exact_reach_of(from), edge.exact_reach_of(to))
  if coincide(leg, edge, places) {
    prove start * places.steps + (end - start) * steps_gone(places, half) == length * places.at
  }

  prove length >= 0
  blend_keeps_sign(0, length, places.at, places.steps)
  blend_keeps_sign(length, 0, places.at, places.steps)
}
