import ./rules/place_helpers { every_seating }
import ./rules/reflection

fn decimetres(length: Str) -> Int {
  length.replace(" m", "").replace(".", "").to_int() else panic("that isn't a length")
}

test "wherever people are, the lengths that are shown add up, and are the true ones to 10 cm" {
  set_time_limit(120s)
  for people in every_seating() {
    for path in reflection.paths_between(people.mouth(), people.ear()) {
      journey = Journey(path)
      Lengths { outward, back, full, direct, extra } = lengths(journey)
      expect decimetres(outward) + decimetres(back) == decimetres(full)
      expect decimetres(direct) + decimetres(extra) == decimetres(full)
      for (shown, micrometres) in [
        (outward, Int(journey.outward)),
        (full, journey.full()),
        (direct, Int(journey.direct)),
      ] {
        expect (decimetres(shown) * 100_000 - micrometres).abs() <= 50_000
      }
    }
  }
}
