import ./place_helpers { every_seating }

fn outcome(name: Str, x: Int, y: Int, to_x: Int, to_y: Int) -> Outcome {
  reflect(hall.surface_named(name), Point { x, y }, Point { x: to_x, y: to_y })
}

fn is_at(point: ExactPoint, x: Int, y: Int) -> Bool {
  point.x == x * point.scale and point.y == y * point.scale
}

test "the bounce is nearer to whoever is closer to the surface" {
  // One is three times as high as the other, so the bounce is three quarters of the way.
  expect outcome("Floor", 50, 30, 130, 10) is :heard(path) and is_at(path.bounce, 110, 0)
  expect outcome("Qibla wall", 10, 46, 90, 96) is :heard(other) and is_at(other.bounce, 0, 51)
}

test "a blockage says what's in the way, and on which half of the journey" {
  expect outcome("Qibla wall", 10, 46, 340, 11) is :blocked(back)
    and back.half == :back
    and back.obstacle.structure == :platform
  expect outcome("Qibla wall", 340, 11, 10, 46) is :blocked(out) and out.half == :outward
}

test "a surface reflects nothing to someone behind it, or level with it" {
  expect outcome("Platform, top", 100, 46, 200, 11) is :faces_away
  expect outcome("Platform, top", 100, 46, 200, 30) is :faces_away
}

test "a bounce that's exactly in a corner isn't a path" {
  expect outcome("Floor", 28, 40, 48, 40) is :beyond_end(point) and is_at(point, 38, 0)
}

// The rest is a second way to find paths, by mirroring the speaker and working in floats.
data Spot { x: F64, y: F64 }
Spot is vector

fn spot(point: Point) -> Spot { Spot { x: F64(point.x), y: F64(point.y) } }
fn cross(a: Spot, b: Spot) -> F64 { a.x * b.y - a.y * b.x }

// Where the lines from a to b and from c to d cross, as a fraction of each.
fn crossing(a: Spot, b: Spot, c: Spot, d: Spot) -> (F64, F64) {
  turn = cross(b - a, d - c)
  (cross(c - a, d - c) / turn, cross(c - a, b - a) / turn)
}

const hair = 1e-9

fn is_stopped(from: Spot, to: Spot, mirror: Surface) -> Bool {
  hall.surfaces.any(other => {
    (on_leg, on_edge) = crossing(from, to, spot(other.edge.from), spot(other.edge.to))
    -hair <= on_leg <= 1.0 + hair and -hair <= on_edge <= 1.0 + hair and other != mirror
  })
}

fn plain_bounce(surface: Surface, speaker: Spot, listener: Spot) -> Spot? {
  (from, to) = (spot(surface.edge.from), spot(surface.edge.to))
  along = (to - from) / (to.x - from.x).hypot(to.y - from.y)
  height = cross(along, speaker - from)
  if height < hair or cross(along, listener - from) < hair { return none }
  image = speaker + Spot { x: along.y, y: -along.x } * (2.0 * height)
  (_, share) = crossing(image, listener, from, to)
  if not hair < share < 1.0 - hair { return none }
  bounce = from + (to - from) * share
  if is_stopped(speaker, bounce, surface) or is_stopped(listener, bounce, surface) { return none }
  bounce
}

test "wherever people are, the paths are just those that a mirrored speaker gives" {
  set_time_limit(120s)
  for people in every_seating() {
    (mouth, ear) = (people.mouth(), people.ear())
    expected =
      hall.surfaces.filter_map(it => (it.name, try plain_bounce(it, spot(mouth), spot(ear))))
    paths = paths_between(mouth, ear)
    expect paths.map(path => path.surface.name) == expected.map(it => it.0)
    for i, path in paths {
      ExactPoint { x, y, scale } = path.bounce
      expect (F64(x) / F64(scale)).is_near(expected[i].1.x, 1e-6)
      expect (F64(y) / F64(scale)).is_near(expected[i].1.y, 1e-6)
    }
  }
}
