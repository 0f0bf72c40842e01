// How numbers, places and lists are written.
import ./rules/seating { Place, Seating }
import ./rules/timing { Journey, micrometres_per_decimetre }

pub fn metres(decimetres: Int) -> Text { "{(F64(decimetres) / 10.0).to_fixed(1)} m" }

pub fn place(at: Place) -> Text { "{at.level.phrase}, {metres(at.x)} from the qibla wall" }

// What the picture shows, for someone who can't see it.
pub fn hall_with(people: Seating) -> Text {
  "A section through the hall. The speaker is {place(people.speaker)}. "
    + "The listener is {place(people.listener)}."
}

pub data Lengths { outward: Text, back: Text, full: Text, direct: Text, extra: Text }

// The differences are taken after rounding, so that the figures on the page add up.
pub fn lengths(journey: Journey) -> Lengths {
  (outward, full, direct) =
    (rounded(journey.outward), rounded(journey.full()), rounded(journey.direct))
  Lengths {
    outward: metres(outward),
    back: metres(full - outward),
    full: metres(full),
    direct: metres(direct),
    extra: metres(full - direct),
  }
}

fn rounded(micrometres: Int) -> Int {
  (micrometres + micrometres_per_decimetre / 2) / micrometres_per_decimetre
}

// "A", "A and B" or "A, B and C".
pub fn listed(items: [Text]) -> Text {
  last = items.last() else return ""
  if items.size == 1 { last } else { "{items[..items.size - 1].join(", ")} and {last}" }
}

expect [listed(["A"]), listed(["A", "B"]), listed(["A", "B", "C"])]
  == ["A", "A and B", "A, B and C"]
