import ../rules/hall
import ../rules/seating { Place, Seating }

fn crosses(name: Str, speaker: Place, listener: Place) -> List<Text> {
  failures(Question(hall.surface_named(name), Seating { speaker, listener })).map(it => it.text())
}

test "an obstacle on the way out is crossed in the real hall and in the mirrored one" {
  // The sound would go from (150, 46) to (196, 0), and meets the platform's top at x = 166.
  expect crosses("Floor", Place { level: :platform, x: 150 }, Place { level: :floor, x: 207 })
    == ["166,-30", "166,30"]
}

test "a bounce that's past the end of a surface is crossed on that surface's line" {
  // The heights are 16 and 11, and the distances from the wall are 200 and 300.
  expect crosses("Qibla wall", Place { level: :floor, x: 200 }, Place { level: :floor, x: 300 })
    == ["0,-14"]
}
