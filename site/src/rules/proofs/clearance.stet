// The lemmas behind the claims in clearance.stet.
part of clearance

// A blend of two numbers that have the same sign has that sign too.
proof fn blend_keeps_sign(a: Int, b: Int, part: Int, whole: Int) {
  require 0 <= part <= whole, whole > 0
  claim if a > 0 and b > 0 { (whole - part) * a + part * b > 0 }
  claim if a < 0 and b < 0 { (whole - part) * a + part * b < 0 }
  claim if a >= 0 and b >= 0 { (whole - part) * a + part * b >= 0 }
}

proof fn spans_differ(start: Int, end: Int, scale: Int, from: Int, to: Int, places: Places) {
  require scale > 0
  claim if are_apart(start, end, scale, from, to) { not agree(start, end, scale, from, to, places) }

  (low, high) = (min(from, to), max(from, to))

  // A place on the leg stays below `low` or above `high`, and a place on the edge stays between
  // them.
  blend_keeps_sign((start - low) * scale, end - low * scale, places.step, places.steps)
  blend_keeps_sign((start - high) * scale, end - high * scale, places.step, places.steps)
  blend_keeps_sign((from - low) * scale, (to - low) * scale, places.at, places.steps)

  // The prover can do without this last one, but it's the other half of "between".
  blend_keeps_sign((high - from) * scale, (high - to) * scale, places.at, places.steps)
}

proof fn leg_stays_on_one_side(leg: Leg, edge: Edge, places: Places) {
  claim if have_same_sign(edge.height_of(leg.start), edge.exact_height_of(leg.end)) {
    not coincide(leg, edge, places)
  }

  blend_keeps_sign(
    edge.height_of(leg.start) * leg.end.scale,
    edge.exact_height_of(leg.end),
    places.step,
    places.steps,
  )
}

proof fn edge_stays_on_one_side(leg: Leg, edge: Edge, places: Places) {
  claim if have_same_sign(leg.side_of(edge.from), leg.side_of(edge.to)) {
    not coincide(leg, edge, places)
  }

  (start, end, at, steps) = (leg.start, leg.end, places.at, places.steps)
  (dx, dy) = (end.x - start.x * end.scale, end.y - start.y * end.scale)
  x = (steps - at) * edge.from.x + at * edge.to.x - steps * start.x
  y = (steps - at) * edge.from.y + at * edge.to.y - steps * start.y
  blend_keeps_sign(leg.side_of(edge.from), leg.side_of(edge.to), at, steps)

  // So the place on the edge is off the leg's line, and yet a shared place would be on that line.
  prove (steps - at) * leg.side_of(edge.from) + at * leg.side_of(edge.to) == dx * y - dy * x
  if coincide(leg, edge, places) { parallel(x, y, end.scale, dx, dy, places.step) }
}

// If a multiple of (x, y) is a multiple of (dx, dy), the two are parallel.
proof fn parallel(x: Int, y: Int, scale: Int, dx: Int, dy: Int, step: Int) {
  require scale > 0, x * scale == dx * step, y * scale == dy * step
  claim dx * y == dy * x
}

proof fn shared_place_is_on_edge(leg: Leg, half: Half, edge: Edge, places: Places) {
  spec from = leg.course(half).0
  spec to = leg.course(half).1
  spec length = edge.squared_length() * from.scale
  claim if coincide(leg, edge, places) {
    is_within(edge.exact_height_of(from), edge.exact_height_of(to), 0, half, places)
      and is_within(edge.exact_reach_of(from), edge.exact_reach_of(to), length, half, places)
  }

  // The shared place is `at / steps` of the way along the edge, and so is between its ends.
  (start, end) = (edge.exact_reach_of(from), edge.exact_reach_of(to))
  if coincide(leg, edge, places) {
    prove start * places.steps + (end - start) * steps_gone(places, half) == length * places.at
  }

  prove length >= 0
  blend_keeps_sign(0, length, places.at, places.steps)
  blend_keeps_sign(length, 0, places.at, places.steps)
}

// The opposite of `are_apart`, for numbers that have no limit.
spec fn overlap(start: Int, end: Int, scale: Int, a: Int, b: Int) -> Bool {
  (start >= min(a, b) or end >= min(a, b) * scale)
    and (start <= max(a, b) or end <= max(a, b) * scale)
}

// A leg that none of the four tests in `clears` separates from an edge does meet it.
proof fn meets_somewhere(leg: Leg, edge: Edge) {
  require overlap(leg.start.x, leg.end.x, leg.end.scale, edge.from.x, edge.to.x)
  require overlap(leg.start.y, leg.end.y, leg.end.scale, edge.from.y, edge.to.y)
  require not have_same_sign(edge.height_of(leg.start), edge.exact_height_of(leg.end))
  require not have_same_sign(leg.side_of(edge.from), leg.side_of(edge.to))
  claim not never_meet(leg, edge)

  if edge.height_of(leg.start) == 0 and edge.exact_height_of(leg.end) == 0 {
    overlap_meets(leg, edge)
  } else {
    crossing_meets(leg, edge)
  }
}

// The lines cross where the height over the edge has fallen to nothing, and likewise the side.
proof fn crossing_meets(leg: Leg, edge: Edge) {
  spec start = edge.height_of(leg.start) * leg.end.scale
  spec end = edge.exact_height_of(leg.end)

  require start != 0 or end != 0
  require not have_same_sign(edge.height_of(leg.start), end)
  require not have_same_sign(leg.side_of(edge.from), leg.side_of(edge.to))

  claim not never_meet(leg, edge)

  (from, to) = (leg.side_of(edge.from), leg.side_of(edge.to))
  if start > end {
    prove coincide(leg, edge, Places { step: start, at: -from, steps: start - end })
  } else {
    prove coincide(leg, edge, Places { step: -start, at: from, steps: end - start })
  }
}

// The leg runs along the edge's line, so it starts on the edge or passes one of its ends.
proof fn overlap_meets(leg: Leg, edge: Edge) {
  require edge.height_of(leg.start) == 0 and edge.exact_height_of(leg.end) == 0
  require overlap(leg.start.x, leg.end.x, leg.end.scale, edge.from.x, edge.to.x)
  require overlap(leg.start.y, leg.end.y, leg.end.scale, edge.from.y, edge.to.y)
  claim not never_meet(leg, edge)

  (start, end) = (start_of(leg), end_of(leg))
  (from, to) = (reach(edge, start), reach(edge, end))
  length = edge.squared_length() * leg.end.scale
  past_an_end(edge, start)
  past_an_end(edge, end)
  not_both_past(leg.start.x, leg.end.x, leg.end.scale, edge.from.x, edge.to.x)
  not_both_past(leg.start.y, leg.end.y, leg.end.scale, edge.from.y, edge.to.y)

  // If it were wholly past one end, its span would be apart from the edge's.
  prove not (from < 0 and to < 0) and not (from > length and to > length)
  if from < 0 {
    _ = shared_place(leg, edge, -from, to - from)
  } else if from > length {
    prove blend(from, to, from - length, from - to) == length * (from - to)
    blend_keeps_sign(0, length, from - to, from - to)
    _ = shared_place(leg, edge, from - length, from - to)
  } else {
    _ = shared_place(leg, edge, 0, 1)
  }
}

spec fn start_of(leg: Leg) -> AnyPoint {
  AnyPoint { x: leg.start.x * leg.end.scale, y: leg.start.y * leg.end.scale, scale: leg.end.scale }
}

spec fn end_of(leg: Leg) -> AnyPoint { leg.end.unlimited() }

// A point that's on an edge's line but past one end is past that end in each coordinate that
// varies.
proof fn past_an_end(edge: Edge, point: AnyPoint) {
  spec length = edge.squared_length() * point.scale

  require height(edge, point) == 0

  claim if reach(edge, point) < 0 {
    is_against(point.x - edge.from.x * point.scale, edge.dx())
      and is_against(point.y - edge.from.y * point.scale, edge.dy())
  }

  claim if reach(edge, point) > length {
    is_against(edge.to.x * point.scale - point.x, edge.dx())
      and is_against(edge.to.y * point.scale - point.y, edge.dy())
  }

  (along, squared) = (reach(edge, point), edge.squared_length())

  // Each offset from an end is the edge's direction, times how far along it the point is.
  opposes(point.x - edge.from.x * point.scale, edge.dx(), along, squared)
  opposes(point.y - edge.from.y * point.scale, edge.dy(), along, squared)
  opposes(edge.to.x * point.scale - point.x, edge.dx(), length - along, squared)
  opposes(edge.to.y * point.scale - point.y, edge.dy(), length - along, squared)
}

spec fn is_against(offset: Int, direction: Int) -> Bool {
  (if direction > 0 { offset < 0 }) and (if direction < 0 { offset > 0 })
}

proof fn not_both_past(start: Int, end: Int, scale: Int, from: Int, to: Int) {
  require scale > 0, overlap(start, end, scale, from, to)
  claim from == to
    or not (is_against(start * scale - from * scale, to - from)
      and is_against(end - from * scale, to - from))
  claim from == to
    or not (is_against(to * scale - start * scale, to - from)
      and is_against(to * scale - end, to - from))
}

proof fn opposes(offset: Int, direction: Int, along: Int, squared: Int) {
  require squared > 0, offset * squared == direction * along
  claim if along < 0 { is_against(offset, direction) }
}

spec fn blend(a: Int, b: Int, step: Int, steps: Int) -> Int { (steps - step) * a + step * b }

// A place on the leg that's on the edge's line, and between its ends, is a place on the edge too.
spec fn shared_place(leg: Leg, edge: Edge, step: Int, steps: Int) -> Places {
  require 0 <= step <= steps, steps > 0
  require blend(height(edge, start_of(leg)), height(edge, end_of(leg)), step, steps) == 0
  require 0
    <= blend(reach(edge, start_of(leg)), reach(edge, end_of(leg)), step, steps)
    <= edge.squared_length() * leg.end.scale * steps
  claim coincide(leg, edge, result)
  claim result.step * steps == step * result.steps

  length = edge.squared_length() * leg.end.scale
  at = blend(reach(edge, start_of(leg)), reach(edge, end_of(leg)), step, steps)
  prove edge.squared_length() > 0
  Places { step: step * length, at, steps: steps * length }
}

// Given some place that the leg and the edge share, the share from `first_touch` is one too.
proof fn entry_is_on_edge(leg: Leg, half: Half, edge: Edge, places: Places, share: Share) {
  spec from = if half == :outward { start_of(leg) } else { end_of(leg) }
  spec to = if half == :outward { end_of(leg) } else { start_of(leg) }
  spec length = edge.squared_length() * leg.end.scale

  require coincide(leg, edge, places)
  require is_within(height(edge, from), height(edge, to), 0, half, places)
  require is_within(reach(edge, from), reach(edge, to), length, half, places)
  require if height(edge, from) != 0 {
    enters_at(height(edge, from), height(edge, to), 0, share)
  } else {
    enters_at(reach(edge, from), reach(edge, to), length, share)
  }

  claim touches_at(leg, half, share, edge)

  (start, end) = if half == :outward {
    (start_of(leg), end_of(leg))
  } else {
    (end_of(leg), start_of(leg))
  }

  limit = edge.squared_length() * leg.end.scale
  if height(edge, start) != 0 {
    // The leg only comes to the edge's line once.
    crosses_once(height(edge, start), height(edge, end), half, places, share)
    prove is_at(places, half, share)
  } else if height(edge, end) != 0 {
    // It leaves that line as it sets out.
    prove steps_gone(places, half) == 0
    prove 0 <= reach(edge, start) <= limit
    prove is_at(places, half, share)
  } else {
    // It runs along that line.
    entry_is_within(reach(edge, start), reach(edge, end), limit, half, places, share)
    step = if half == :outward { share.part } else { share.whole - share.part }
    first = shared_place(leg, edge, step, share.whole)
    prove is_at(first, half, share)
  }
}

proof fn crosses_once(from: Int, to: Int, half: Half, places: Places, share: Share) {
  require from != 0, is_within(from, to, 0, half, places), enters_at(from, to, 0, share)
  claim is_at(places, half, share)
}

proof fn entry_is_within(from: Int, to: Int, limit: Int, half: Half, places: Places, share: Share) {
  require is_within(from, to, limit, half, places), enters_at(from, to, limit, share)
  claim 0 <= share.part <= share.whole
  claim 0 <= blend(from, to, share.part, share.whole) <= limit * share.whole
}
