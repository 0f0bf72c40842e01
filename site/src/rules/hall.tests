import ./clearance { Leg }
import ./seating { Seating }

test "every surface has a name of its own" {
  expect Set.of(surfaces.map(surface => surface.name)).size == surfaces.size
}

test "surfaces only touch where one ends and the next begins" {
  for a in surfaces {
    for b in surfaces {
      if a == b or a.edge.to == b.edge.from or b.edge.to == a.edge.from { continue }
      expect Leg { start: a.edge.from, end: a.edge.to.exact() }.clears(b.edge)
    }
  }
}

// A line that goes straight up from the air leaves it by one more surface than it comes back by.
fn is_in_air(x: F64, y: F64) -> Bool {
  crossings = surfaces.count(surface => {
    Edge { from, to } = surface.edge
    (F64(from.x) <= x) != (F64(to.x) <= x)
      and F64(from.y) + (x - F64(from.x)) * F64(to.y - from.y) / F64(to.x - from.x) > y
  })

  crossings % 2 == 1
}

test "every surface has air on its left and something solid on its right" {
  for surface in surfaces {
    edge = surface.edge
    (x, y) = (F64(edge.from.x + edge.to.x) / 2.0, F64(edge.from.y + edge.to.y) / 2.0)
    (left_x, left_y) = (F64(-edge.dy()) / 1000.0, F64(edge.dx()) / 1000.0)
    expect is_in_air(x + left_x, y + left_y) and not is_in_air(x - left_x, y - left_y)
  }
}

test "wherever people are, they have something under them and their heads in the air" {
  for place in seating.places {
    people = Seating { speaker: place, listener: place }
    expect not is_in_air(F64(place.x), F64(place.level.height) - 0.5)
    expect is_in_air(F64(place.x), F64(place.level.height) + 0.5)
    expect [people.mouth(), people.ear()].all(head => is_in_air(F64(head.x), F64(head.y)))
  }
}
