import ./geometry { Point }
import ./hall
import ./place_helpers { every_seating }

fn journey(name: Str, x: Int, y: Int, to_x: Int, to_y: Int) -> Journey {
  outcome = reflection.reflect(hall.surface_named(name), Point { x, y }, Point { x: to_x, y: to_y })
  Journey(outcome.path() else panic("there's no such path"))
}

test "the delay counts both halves of the path, less the direct distance" {
  // Two 3-4-5 triangles make 10 m against 6 m, and 4 m takes 11.66 ms.
  found = journey("Floor", 60, 40, 120, 40)
  expect (found.outward, found.back, found.direct) == (5_000_000, 5_000_000, 6_000_000)
  expect found.delay_ms == 12
}

test "an echo is a delay of 50 ms or more" {
  // The detours are 16.8 m and 17 m, which take 48.98 ms and 49.56 ms.
  near = journey("Qibla wall", 84, 70, 200, 70)
  far = journey("Qibla wall", 85, 70, 200, 70)
  expect (near.delay_ms, near.is_echo()) == (49, false)
  expect (far.delay_ms, far.is_echo()) == (50, true)
}

test "wherever people are, a delay is the one that a mirrored speaker gives, and is never negative" {
  set_time_limit(120s)
  for people in every_seating() {
    (mouth, ear) = (people.mouth(), people.ear())
    for path in reflection.paths_between(mouth, ear) {
      edge = path.surface.edge
      along = F64(edge.reach_of(ear) - edge.reach_of(mouth))
      across = F64(edge.height_of(ear) + edge.height_of(mouth))
      full = along.hypot(across) / F64(edge.squared_length()).sqrt()
      direct = F64(ear.x - mouth.x).hypot(F64(ear.y - mouth.y))
      delay_ms = Journey(path).delay_ms
      expect delay_ms >= 0 and F64(delay_ms) == ((full - direct) / 3.43).round().abs()
    }
  }
}
