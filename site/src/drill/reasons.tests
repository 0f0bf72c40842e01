import ../rules/hall
import ../rules/place_helpers { minbar, on_floor }
import ../rules/seating { Place, Seating }

fn why(name: Str, speaker: Place, listener: Place) -> Text {
  why_silent(Question(hall.surface_named(name), Seating { speaker, listener }))
}

test "an obstacle is said to be on the way out or the way back, whichever it is" {
  // The platform is between the qibla wall and whoever is on the floor.
  floor = on_floor(340)
  expect why("Qibla wall", minbar, floor)
    == "On the way back, the sound would hit the muezzin's platform."
  expect why("Qibla wall", floor, minbar)
    == "On the way out, the sound would hit the muezzin's platform."
}
