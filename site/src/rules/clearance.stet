// Whether sound gets past an edge, and how far it gets if it doesn't.
import ./geometry { AnyPoint, Edge, ExactPoint, Point, height, is_same_point, reach }

part proofs/clearance

// A straight stretch between a person and the place where sound bounces.
pub data Leg { start: Point, end: ExactPoint }

// Two places, `step / steps` of the way along a leg and `at / steps` of the way along an edge.
pub spec data Places { step: Int, at: Int, steps: Int }
  where 0 <= step <= steps and 0 <= at <= steps and steps > 0

spec fn coincide(leg: Leg, edge: Edge, places: Places) -> Bool {
  agree(leg.start.x, leg.end.x, leg.end.scale, edge.from.x, edge.to.x, places)
    and agree(leg.start.y, leg.end.y, leg.end.scale, edge.from.y, edge.to.y, places)
}

// Whether the two places have the same coordinate, where the leg goes from `start` to `end / scale`
// and the edge from `from` to `to`. Both sides have been multiplied by `steps * scale`.
spec fn agree(start: Int, end: Int, scale: Int, from: Int, to: Int, places: Places) -> Bool {
  (places.steps - places.step) * start * scale + places.step * end
    == ((places.steps - places.at) * from + places.at * to) * scale
}

// No point of the leg is a point of the edge, however finely the two are divided.
pub spec fn never_meet(leg: Leg, edge: Edge) -> Bool {
  opaque
  every places: Places { not coincide(leg, edge, places) }
}

// A leg that grazes the end of an edge doesn't clear it.
pub fn Leg.clears(self, edge: Edge) -> Bool {
  claim result == never_meet(self, edge)

  is_clear = are_apart(@start.x, @end.x, @end.scale, edge.from.x, edge.to.x)
    or are_apart(@start.y, @end.y, @end.scale, edge.from.y, edge.to.y)
    or have_same_sign(edge.height_of(@start), edge.exact_height_of(@end))
    or have_same_sign(@side_of(edge.from), @side_of(edge.to))
  prove every places: Places { not (is_clear and coincide(self, edge, places)) } by {
    spans_differ(@start.x, @end.x, @end.scale, edge.from.x, edge.to.x, places)
    spans_differ(@start.y, @end.y, @end.scale, edge.from.y, edge.to.y, places)
    leg_stays_on_one_side(self, edge, places)
    edge_stays_on_one_side(self, edge, places)
  }

  proof if not is_clear { meets_somewhere(self, edge) }
  is_clear
}

// On the way out, sound goes from a leg's start to its end. On the way back, it goes the other way.
pub type Half = outward | back

// How far sound has got along a leg, in the direction that it travels: `part / whole` of the way.
pub data Share { part: Int, whole: Int } where whole > 0

pub fn Share.is_before(self, other: Share) -> Bool {
  i128(@part) * other.whole < i128(other.part) * @whole
}

// The sound touches no point of the edge before it has got this far.
pub spec fn is_clear_until(leg: Leg, half: Half, share: Share, edge: Edge) -> Bool {
  opaque
  every places: Places {
    not coincide(leg, edge, places) or is_at_or_past(places, half, share)
  }
}

// The sound is on the edge when it has got exactly this far.
pub spec fn touches_at(leg: Leg, half: Half, share: Share, edge: Edge) -> Bool {
  opaque
  any places: Places { coincide(leg, edge, places) and is_at(places, half, share) }
}

// A leg that touches an edge does so whatever scale its end is written at.
pub proof fn touches_at_any_scale(leg: Leg, end: ExactPoint, half: Half, share: Share, edge: Edge) {
  require touches_at(leg, half, share, edge), is_same_point(leg.end, end)
  claim not never_meet(Leg { start: leg.start, end }, edge)
}

spec fn is_at(places: Places, half: Half, share: Share) -> Bool {
  steps_gone(places, half) * share.whole == share.part * places.steps
}

spec fn is_at_or_past(places: Places, half: Half, share: Share) -> Bool {
  steps_gone(places, half) * share.whole >= share.part * places.steps
}

spec fn steps_gone(places: Places, half: Half) -> Int {
  if half == :outward { places.step } else { places.steps - places.step }
}

// Where the sound sets out and where it's going, at one scale.
fn Leg.course(self, half: Half) -> (ExactPoint, ExactPoint) {
  person = ExactPoint { x: @start.x * @end.scale, y: @start.y * @end.scale, scale: @end.scale }
  if half == :outward { (person, @end) } else { (@end, person) }
}

// Where the sound first touches an edge, if it does.
pub fn Leg.first_touch(self, half: Half, edge: Edge) -> Share? {
  claim match result {
    some(share) => touches_at(self, half, share, edge) and is_clear_until(self, half, share, edge)
    none => never_meet(self, edge)
  }

  claim (result is none) == never_meet(self, edge)

  if @clears(edge) { return none }
  (from, to) = @course(half)
  start_height = edge.exact_height_of(from)

  // It has to get to the edge's line, or if it sets out on that line, to the edge's nearer end.
  share = if start_height != 0 {
    share_to_enter(start_height, edge.exact_height_of(to), 0)
  } else {
    share_to_enter(
      edge.exact_reach_of(from),
      edge.exact_reach_of(to),
      edge.squared_length() * from.scale,
    )
  }

  prove every places: Places {
    not coincide(self, edge, places) or is_at_or_past(places, half, share)
  } by {
    shared_place_is_on_edge(self, half, edge, places)
  }

  prove every places: Places {
    if coincide(self, edge, places) { touches_at(self, half, share, edge) }
  } by {
    shared_place_is_on_edge(self, half, edge, places)
    entry_is_on_edge(self, half, edge, places, share)
  }

  share
}

// A measure changes steadily from `from` to `to`. This is when it's first between 0 and `limit`,
// given that it ever is.
fn share_to_enter(from: Int, to: Int, limit: Int) -> Share {
  claim every places: Places {
    every half: Half {
      not is_within(from, to, limit, half, places) or is_at_or_past(places, half, result)
    }
  }

  claim enters_at(from, to, limit, result)

  gap = from - from.clamp(0, limit)
  Share { part: gap.abs(), whole: if gap == 0 { 1 } else { (to - from).abs() } }
}

// The measure sets out within its limits, or else this share is where it comes to the nearer one.
spec fn enters_at(from: Int, to: Int, limit: Int, share: Share) -> Bool {
  if from < 0 {
    share.part == -from and share.whole == (to - from).abs()
  } else if from > limit {
    share.part == from - limit and share.whole == (to - from).abs()
  } else {
    share.part == 0 and share.whole == 1
  }
}

spec fn is_within(from: Int, to: Int, limit: Int, half: Half, places: Places) -> Bool {
  0 <= from * places.steps + (to - from) * steps_gone(places, half) <= limit * places.steps
}

// Whether the span from `start` to `end / scale` has nothing in common with that from `a` to `b`.
fn are_apart(start: Int, end: Int, scale: Int, a: Int, b: Int) -> Bool {
  (low, high) = (min(a, b), max(a, b))
  (start < low and end < low * scale) or (start > high and end > high * scale)
}

fn have_same_sign(a: Int, b: Int) -> Bool { (a > 0 and b > 0) or (a < 0 and b < 0) }

// This is positive for a point to the left of the leg's line, and negative for one to its right.
fn Leg.side_of(self, point: Point) -> Int {
  (@end.x - @start.x * @end.scale) * (point.y - @start.y)
    - (@end.y - @start.y * @end.scale) * (point.x - @start.x)
}
