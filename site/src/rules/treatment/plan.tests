import ../hall { surface_named }
import ../place_helpers { on_floor }
import ./helpers { lining_of }

fn with_eleven_metres_used() -> Plan {
  var plan = Plan()
  plan.replace_lining(lining_of(["Dome facet 6", "Rear wall, low", "Dome facet 5"]))
  plan
}

test "lining that would exceed the budget is refused, and says by how much" {
  var plan = with_eleven_metres_used()
  expect plan.line(surface_named("Lower gallery, front")) fails OverBudget { decimetres: 1 }
  expect plan == with_eleven_metres_used()
  plan.set_budget(13)
  plan.line(surface_named("Lower gallery, front"))
  expect plan.lining.cost() == 121
}

test "all of the budget can be used, and lining a surface again costs nothing" {
  var plan = with_eleven_metres_used()
  plan.line(surface_named("Drum, rear"))
  plan.line(surface_named("Drum, rear"))
  expect plan.lining.cost() == 120
}

test "the budget can't go below what's in use" {
  var plan = with_eleven_metres_used()
  plan.set_budget(each(11, 10, 0))
  expect plan.budget == 11
  plan.strip(surface_named("Dome facet 5"))
  plan.set_budget(7)
  expect plan.budget == 8 and plan.lining.cost() == 72
  plan.strip_all()
  plan.set_budget(0)
  expect plan.budget == 0
}

const saved =
  `{"speaker":{"level":"floor","x":45},"budget":5,"lining":{"names":["Rear wall, low"]}}`

test "a plan is read back as it was saved" {
  var plan = Plan()
  plan.line(surface_named("Rear wall, low"))
  plan.set_budget(5)
  plan.move_speaker(on_floor(45))
  expect json.encode(plan) == saved and read_saved(saved) == plan
}

test "a saved plan that's damaged or over its budget isn't read" {
  (from, to) = each(
    (`"budget":5`, `"budget":3`),
    (`"budget":5`, `"budget":51`),
    (`"budget":5`, `"budget":5.5`),
    (`"budget":5,`, ""),
    ("Rear wall, low", "Rear wall, lost"),
    (`"x":45`, `"x":47`),
    (`"x":45`, `"x":400`),
    ("]}}", "]"),
  )
  expect read_saved(saved.replace(from, to)) is none
}
