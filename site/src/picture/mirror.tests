import ../rules/hall { Surface }
import ../rules/place_helpers { every_seating, on_floor }
import ../rules/seating { Place, Seating }

fn crosses(name: Str, speaker: Place, listener: Place) -> List<Text> {
  failures(Question(hall.surface_named(name), Seating { speaker, listener })).map(it => it.text())
}

test "an obstacle on the way out is crossed in the real hall and in the mirrored one" {
  // The sound would go from (150, 46) to (196, 0), and meets the platform's top at x = 166.
  expect crosses("Floor", Place { level: :platform, x: 150 }, on_floor(207))
    == ["166,-30", "166,30"]
}

test "a bounce that's past the end of a surface is crossed on that surface's line" {
  // The heights are 16 and 11, and the distances from the wall are 200 and 300.
  expect crosses("Qibla wall", on_floor(200), on_floor(300)) == ["0,-14"]
}

const hair = 1e-6

fn is_between(place: Vector, from: Vector, to: Vector) -> Bool {
  (place - from).length() + (to - place).length() < (to - from).length() + hair * hair
}

// A way that runs along a face isn't seen here, but it touches the next face at their corner.
fn is_open(from: Vector, to: Vector, mirror: Surface) -> Bool {
  hall.surfaces.all(other => {
    face = Face(other.edge)
    (start, end) = (face.height_of(from), face.height_of(to))
    other == mirror
      or start * end >= 0.0
      or not is_between(from + (to - from) * (start / (start - end)), face.from, face.to)
  })
}

test "wherever people are, the cross is on the named obstacle, and sound gets that far" {
  set_time_limit(120s)
  for people in every_seating() {
    for surface in hall.surfaces {
      question = Question(surface, people)
      :blocked(blockage) = question.outcome else continue
      (mouth, bounce, ear) = (at(people.mouth()), at_exact(blockage.bounce), at(people.ear()))
      (from, to) = if blockage.half == :outward { (mouth, bounce) } else { (bounce, ear) }
      (cross, obstacle) = (failures(question)[0], Face(blockage.obstacle.edge))
      expect is_between(cross, from, to) and is_between(cross, obstacle.from, obstacle.to)
      expect is_open(from, cross - (to - from).unit() * hair, surface)
      expect blockage.half == :outward or is_open(mouth, bounce, surface)
    }
  }
}
