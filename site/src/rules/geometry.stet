// Points and lines in the hall's section, in decimetres, with y pointing up. All of it is worked
// in whole numbers, so no rounding can let a path slip through a corner.

pub type Coordinate = Int where 0 <= it <= 500

pub data Point { x: Coordinate, y: Coordinate }

// The point (x / scale, y / scale). Sound seldom bounces at a whole decimetre.
pub data ExactPoint { x: Int, y: Int, scale: Int } where scale > 0

pub fn Point.exact(self) -> ExactPoint { ExactPoint { x: @x, y: @y, scale: 1 } }

pub fn squared_distance(a: Point, b: Point) -> Int {
  (b.x - a.x) * (b.x - a.x) + (b.y - a.y) * (b.y - a.y)
}

// The square root of a fraction, rounded down.
pub fn square_root(numerator: i128, denominator: i128) -> Size {
  require numerator >= 0, denominator > 0
  claim is_root(result, numerator, denominator)

  Int(numerator / denominator).isqrt()
}

pub spec fn is_root(root: Int, numerator: Int, denominator: Int) -> Bool {
  opaque
  root * root * denominator <= numerator < (root + 1) * (root + 1) * denominator
}

// The face of something solid. Going from `from` to `to`, the air is on the left.
pub data Edge { from: Point, to: Point } where from != to

pub fn Edge.dx(self) -> Int { @to.x - @from.x }
pub fn Edge.dy(self) -> Int { @to.y - @from.y }
pub fn Edge.squared_length(self) -> Int { squared_distance(@from, @to) }

// How far a point is in front of the edge's line, times the edge's length. It's negative behind it.
pub fn Edge.height_of(self, point: Point) -> Int {
  @dx() * (point.y - @from.y) - @dy() * (point.x - @from.x)
}

// How far along the edge's line a point is, times the edge's length.
pub fn Edge.reach_of(self, point: Point) -> Int {
  @dx() * (point.x - @from.x) + @dy() * (point.y - @from.y)
}

// The same two measures for an exact point. They're multiplied by its scale as well.
pub fn Edge.exact_height_of(self, point: ExactPoint) -> Int {
  @dx() * (point.y - @from.y * point.scale) - @dy() * (point.x - @from.x * point.scale)
}

pub fn Edge.exact_reach_of(self, point: ExactPoint) -> Int {
  @dx() * (point.x - @from.x * point.scale) + @dy() * (point.y - @from.y * point.scale)
}

// The point that's `part / whole` of the way along the edge's line.
pub fn Edge.point_along(self, part: Int, whole: Int) -> ExactPoint {
  require whole > 0
  claim result.scale == whole and height(self, result.unlimited()) == 0
  claim reach(self, result.unlimited()) == part * @squared_length()

  ExactPoint { x: @from.x * whole + @dx() * part, y: @from.y * whole + @dy() * part, scale: whole }
}

// For claims, here are a point and its two measures with no limit on their numbers.
pub spec data AnyPoint { x: Int, y: Int, scale: Int } where scale > 0

pub spec fn ExactPoint.unlimited(self) -> AnyPoint { AnyPoint { x: @x, y: @y, scale: @scale } }

// One point can be written at many scales.
pub spec fn is_same_point(a: ExactPoint, b: ExactPoint) -> Bool {
  a.x * b.scale == b.x * a.scale and a.y * b.scale == b.y * a.scale
}

pub spec fn height(edge: Edge, point: AnyPoint) -> Int {
  edge.dx() * (point.y - edge.from.y * point.scale)
    - edge.dy() * (point.x - edge.from.x * point.scale)
}

pub spec fn reach(edge: Edge, point: AnyPoint) -> Int {
  edge.dx() * (point.x - edge.from.x * point.scale)
    + edge.dy() * (point.y - edge.from.y * point.scale)
}

// The claims about paths and marks are worded in the two measures, so this says what those are:
// going a point's reach along the edge, and then its height to the left, gets to that point.
pub proof fn measures_locate_a_point(edge: Edge, point: AnyPoint) {
  spec dx = edge.to.x - edge.from.x
  spec dy = edge.to.y - edge.from.y
  claim edge.squared_length() == dx * dx + dy * dy
  claim (point.x - edge.from.x * point.scale) * edge.squared_length()
    == reach(edge, point) * dx - height(edge, point) * dy
  claim (point.y - edge.from.y * point.scale) * edge.squared_length()
    == reach(edge, point) * dy + height(edge, point) * dx
}

// The claims about paths also rely on `exact`, `reach_of` and `height_of` to say where the people
// are. The code calls those too, so without this, a slip in one could change a path and its claim
// alike.
pub proof fn measures_agree(edge: Edge, point: Point) {
  claim point.exact() == ExactPoint { x: point.x, y: point.y, scale: 1 }
  claim edge.reach_of(point) == reach(edge, point.exact().unlimited())
  claim edge.height_of(point) == height(edge, point.exact().unlimited())
}
