// Places in the picture. Its unit is the hall's decimetre, but y points down, as it does in SVG.
import ../rules/geometry { Edge, ExactPoint, Point }

pub data Vector { x: F64, y: F64 }
pub Vector is vector

pub fn Vector.dot(self, other: Vector) -> F64 { @x * other.x + @y * other.y }
pub fn Vector.length(self) -> F64 { @x.hypot(@y) }
pub fn Vector.unit(self) -> Vector { self / @length() }
pub fn Vector.text(self) -> Text { "{@x.round_to(2)},{@y.round_to(2)}" }

pub fn at(point: Point) -> Vector { Vector { x: F64(point.x), y: F64(-point.y) } }

pub fn at_exact(point: ExactPoint) -> Vector {
  Vector { x: F64(point.x), y: F64(-point.y) } / F64(point.scale)
}

// The value of a `points` attribute.
pub fn points(places: [Vector]) -> Text { places.map(place => place.text()).join(" ") }

// An edge as it's drawn. `along` and `normal` are one unit long, and `normal` points into the air.
pub data Face { from: Vector, to: Vector, along: Vector, normal: Vector }

pub fn Face.new(edge: Edge) -> Face {
  (from, to) = (at(edge.from), at(edge.to))
  along = (to - from).unit()
  Face { from, to, along, normal: Vector { x: along.y, y: -along.x } }
}

// The place that's this many decimetres along the face.
pub fn Face.spot(self, spot: Int) -> Vector { @from + @along * F64(spot) }

// How far along the face its nearest point to a place is.
pub fn Face.nearest_spot(self, place: Vector) -> Int {
  (place - @from).dot(@along).round().clamp(0.0, (@to - @from).length()).to_int_clamped()
}

pub fn Face.distance_to(self, place: Vector) -> F64 {
  (@spot(@nearest_spot(place)) - place).length()
}

// How far a place is in front of the face's line. It's negative behind it.
pub fn Face.height_of(self, place: Vector) -> F64 { (place - @from).dot(@normal) }

pub fn Face.mirrored(self, place: Vector) -> Vector { place - @normal * (2.0 * @height_of(place)) }
