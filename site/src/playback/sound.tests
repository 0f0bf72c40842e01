import ../rules/place_helpers { every_seating, minbar, on_floor }
import ../rules/round
import ../rules/seating { Seating }

test "the knock is heard alone, and then with each reflection at its delay, fainter for a longer path" {
  heard = knocks(round.opening().arrivals().map(it => it.path))
  expect heard.map(it => it.seconds.to_fixed(3)) == ["0.000", "0.800", "0.833", "0.880", "0.801"]
  expect heard.map(it => it.volume.to_fixed(2)) == ["1.00", "1.00", "0.60", "0.40", "0.88"]
}

test "the knock doesn't come through the platform" {
  people = Seating { speaker: minbar, listener: on_floor(340) }
  paths = reflection.paths_between(people.mouth(), people.ear())
  expect not paths.is_empty()
  expect knocks(paths).count(it => it.seconds >= pause) == paths.size
}

test "wherever people are, there's one knock for each way that sound can take" {
  set_time_limit(120s)
  for people in every_seating() {
    paths = reflection.paths_between(people.mouth(), people.ear())

    // Listen is disabled where there are no reflections.
    if paths.is_empty() { continue }
    ways = paths.size + if reflection.is_in_sight(people.mouth(), people.ear()) { 1 } else { 0 }
    expect knocks(paths).count(it => it.seconds >= pause) == ways
  }
}
