import ./seating { Place }

// The speaker's mouth is at (10, 46), and the listener's ear at (x, 11).
fn from_minbar(name: Str, x: Int) -> Question {
  seating = Seating {
    speaker: Place { level: :minbar, x: 10 },
    listener: Place { level: :floor, x },
  }

  Question(hall.surface_named(name), seating)
}

test "a mark is right within a metre of the bounce" {
  // The bounce is 46/57 of the way from 10 to 124, at 102, and the floor starts at 38.
  floor = from_minbar("Floor", 124)
  expect floor.true_spot() == some(64)
  expect floor.judge(:spot(54)) == :on_target and floor.judge(:spot(74)) == :on_target
  expect floor.judge(:spot(53)) == :off_target(11) and floor.judge(:spot(75)) == :off_target(11)
  expect floor.judge(:no_path) == :overlooked
}

test "where there's no path, only saying so is right" {
  // The bounce would be at a height of 45, and the platform is in the way from there.
  wall = from_minbar("Qibla wall", 340)
  expect wall.is_blocked() and wall.true_spot() is none
  expect wall.judge(:no_path) == :rightly_ruled_out and wall.judge(:spot(57)) == :imagined
}

test "a question that can't be judged by eye isn't fair" {
  expect from_minbar("Floor", 124).is_fair() and from_minbar("Qibla wall", 340).is_fair()

  // This path clears the platform's front edge by about 20 cm.
  close = from_minbar("Qibla wall", 230)
  expect close.is_heard() and not close.is_fair()

  // Nobody would think that this facet could reflect.
  expect not from_minbar("Dome facet 1", 124).is_fair()
}

test "a spot is the nearest decimetre, with a half going away from the start" {
  // This edge is 50 long, so a step of (3, 4) goes 5 along it, and a step of (-4, 3) goes nowhere.
  edge = Edge { from: Point { x: 10, y: 10 }, to: Point { x: 40, y: 50 } }
  hundredths = [0, 49, 50, 1249, 1250, 6000, -49, -50, -1250]
  points = hundredths.map(it => ExactPoint { x: 3000 + 3 * it, y: 6500 + 4 * it, scale: 500 })
  expect points.map(it => spot_of(edge, it)) == [0, 0, 1, 12, 13, 60, 0, -1, -13]
}
