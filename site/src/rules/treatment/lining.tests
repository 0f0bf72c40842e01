import ../place_helpers { minbar, on_floor }
import ../seating { Seating }
import ./helpers { lining_of }

test "a surface costs its length, to the nearest 10 cm" {
  // These are 3.607 m and 3.770 m long.
  expect lining_of(["Dome facet 6"]).cost() == 36 and lining_of(["Dome facet 5"]).cost() == 38
  expect lining_of(["Dome facet 6", "Floor"]).cost() == 358 and bare().cost() == 0
  for surface in hall.surfaces {
    expect (F64(cost_of(surface)) - F64(surface.edge.dx()).hypot(F64(surface.edge.dy()))).abs()
      < 0.5
  }
}

fn sources(lined: Lining, listener_x: Int) -> List<Text> {
  people = Seating { speaker: minbar, listener: on_floor(listener_x) }
  lined.paths_between(people.mouth(), people.ear()).map(path => path.surface.name)
}

test "a lined surface reflects nothing" {
  lined = lining_of(["Dome facet 5", "Rear wall, low", "Rear half-dome, low"])
  expect sources(bare(), 215).size == 6
  expect sources(lined, 215) == ["Floor", "Front half-dome, crown", "Qibla wall"]
}

test "a lined platform is still in the way" {
  platform = hall.surfaces.filter(it => it.structure == :platform).map(it => it.name)
  expect not sources(bare(), 340).has("Qibla wall")
  expect sources(lining_of(platform), 340) == sources(bare(), 340)
}
