import ./place_helpers { every_seating, minbar, on_floor }
import ./seating { Place }

// The speaker's mouth is at (10, 46), and the listener's ear at (x, 11).
fn from_minbar(name: Str, x: Int) -> Question {
  seating = Seating { speaker: minbar, listener: on_floor(x) }
  Question(hall.surface_named(name), seating)
}

test "a mark is right within a metre of the bounce" {
  // The bounce is 46/57 of the way from 10 to 124, at 102, and the floor starts at 38.
  floor = from_minbar("Floor", 124)
  expect floor.true_spot() == some(64)
  expect floor.judge(:spot(54)) == :on_target and floor.judge(:spot(74)) == :on_target
  expect floor.judge(:spot(53)) == :off_target(11) and floor.judge(:spot(75)) == :off_target(11)
  expect floor.judge(:no_path) == :overlooked
}

test "where there's no path, only saying so is right" {
  // The bounce would be at a height of 45, and the platform is in the way from there.
  wall = from_minbar("Qibla wall", 340)
  expect wall.is_blocked() and wall.true_spot() is none
  expect wall.judge(:no_path) == :rightly_ruled_out and wall.judge(:spot(57)) == :imagined
}

test "a question that can't be judged by eye isn't fair" {
  expect from_minbar("Floor", 124).is_fair() and from_minbar("Qibla wall", 340).is_fair()

  // This path clears the platform's front edge by about 20 cm.
  close = from_minbar("Qibla wall", 230)
  expect close.is_heard() and not close.is_fair()

  // Nobody would think that this facet could reflect.
  expect not from_minbar("Dome facet 1", 124).is_fair()
}

test "a spot is the nearest decimetre, with a half going away from the start" {
  // This edge is 50 long, so a step of (3, 4) goes 5 along it, and a step of (-4, 3) goes nowhere.
  edge = Edge { from: Point { x: 10, y: 10 }, to: Point { x: 40, y: 50 } }
  hundredths = [0, 49, 50, 1249, 1250, 6000, -49, -50, -1250]
  points = hundredths.map(it => ExactPoint { x: 3000 + 3 * it, y: 6500 + 4 * it, scale: 500 })
  expect points.map(it => spot_of(edge, it)) == [0, 0, 1, 12, 13, 60, 0, -1, -13]
}

// Both are on the floor, so the mouth is at (x, 16) and the ear at (to_x, 11).
fn both_on_floor(name: Str, x: Int, to_x: Int) -> Question {
  Question(hall.surface_named(name), Seating { speaker: on_floor(x), listener: on_floor(to_x) })
}

test "sound that only skims a surface isn't asked about" {
  // The heights come to 27, so a slope of one in eight is a gap of 216.
  expect both_on_floor("Floor", 45, 260).is_fair()
  expect both_on_floor("Floor", 45, 265).is_heard()
    and not both_on_floor("Floor", 45, 265).is_fair()
}

test "a path that's only just blocked isn't asked about" {
  // The way back is at a height of 26.2 where the platform begins, and its underside is at 26.
  close = from_minbar("Qibla wall", 255)
  expect close.is_blocked() and not close.is_fair()
}

test "a path that cuts a corner of the platform by 5 mm isn't asked about" {
  close = both_on_floor("Front half-dome, low", 225, 165)
  expect close.outcome is :blocked(blockage) and blockage.obstacle.structure == :platform
  expect not close.is_fair()
}

test "a path that skims the edge of the platform on its way to the floor isn't asked about" {
  // From (165, 46), the way out is at a height of 31.8 where the platform ends, and its top is
  // at 30.
  (speaker, listener) = (Place { level: :platform, x: 165 }, on_floor(265))
  close = Question(hall.surface_named("Floor"), Seating { speaker, listener })
  expect close.is_heard() and not close.is_fair()
}

test "a blocked bounce has to be 30 cm from the end of its surface" {
  // The facet runs from 161 to 199, and these would bounce at 196.9 and 163.5.
  (near, further) = (both_on_floor("Dome facet 4", 140, 255), from_minbar("Dome facet 4", 345))
  expect near.is_blocked() and not near.is_fair() and further.is_blocked() and further.is_fair()
}

test "a bounce that's past the end of a surface has to miss it by 3 to 9 m" {
  // The underside starts at 140, and the first two would bounce at 111 and 50. The facet starts at
  // 161, and the others would bounce at 131.4 and 69.6.
  expect not both_on_floor("Platform, underside", 45, 210).is_fair()
  expect both_on_floor("Platform, underside", 50, 50).is_fair()
  expect from_minbar("Dome facet 4", 275).is_fair()
  expect not from_minbar("Dome facet 4", 140).is_fair()
}

test "wherever people are, a fair question has 3 m of surface, and 30 cm each side of its bounce" {
  set_time_limit(120s)
  for people in every_seating() {
    for surface in hall.surfaces {
      question = Question(surface, people)
      if not question.is_fair() { continue }
      expect surface.edge.squared_length() >= 30 * 30
      if question.true_spot() is some(spot) { expect 3 <= spot <= last_spot(surface.edge) - 3 }
    }
  }
}

// How near a corner comes to the straight way between a person and a bounce, in decimetres.
fn gap(corner: Point, person: Point, bounce: ExactPoint) -> F64 {
  dx = F64(bounce.x) / F64(bounce.scale) - F64(person.x)
  dy = F64(bounce.y) / F64(bounce.scale) - F64(person.y)
  (x, y) = (F64(corner.x - person.x), F64(corner.y - person.y))
  share = ((x * dx + y * dy) / (dx * dx + dy * dy)).clamp(0.0, 1.0)
  (x - share * dx).hypot(y - share * dy)
}

test "wherever people are, a path that's fair to ask about clears every corner by over 18 cm" {
  set_time_limit(120s)
  for people in every_seating() {
    for path in reflection.paths_between(people.mouth(), people.ear()) {
      if not Question(path.surface, people).is_fair() { continue }
      for corner in hall.surfaces.map(it => it.edge.from) {
        if corner == path.surface.edge.from or corner == path.surface.edge.to { continue }
        expect gap(corner, path.speaker, path.bounce) > 1.8
        expect gap(corner, path.listener, path.bounce) > 1.8
      }
    }
  }
}
