import ../hall { surface_named }
import ../place_helpers { minbar, on_floor }
import ./helpers { lining_of }
import ./plan { OverBudget }

test "an undo that's over the budget is refused, and works once the budget covers it" {
  var plan = Plan(), steps = Steps(plan.lining)
  hers = lining_of(["Dome facet 6", "Rear wall, low", "Dome facet 5"])
  steps.record(hers)
  steps.record(lining.bare())
  plan.set_budget(10)
  expect steps.undo(edit plan) fails OverBudget { decimetres: 10 }
  expect plan.lining == lining.bare() and plan.budget == 10

  plan.set_budget(11)
  steps.undo(edit plan)
  expect plan.lining == hers and plan.budget == 11
}

test "the same surfaces in another order aren't a step, from this window or another" {
  var plan = Plan(), steps = Steps(plan.lining)
  steps.record(lining_of(["Dome facet 6", "Dome facet 5"]))
  reordered = lining_of(["Dome facet 5", "Dome facet 6"])
  if each(true, false) { steps.record(reordered) } else { steps.follow(reordered) }
  expect steps.can_undo()
  steps.undo(edit plan)
  expect not steps.can_undo()
}

test "the latest 1,000 steps come back in order" {
  linings = List.filled_by(1002, i => lining_of([hall.surfaces[i % hall.surfaces.size].name]))
  var plan = Plan(), steps = Steps(linings[0])
  plan.set_budget(50)
  for next in linings[1..] { steps.record(next) }
  for expected in linings[1..1001].reversed() {
    steps.undo(edit plan)
    expect plan.lining == expected
  }

  expect not steps.can_undo()
}

table Few | surface: Str     | decimetres: Int {
  wall    | "Rear wall, low" | 36
  facet   | "Dome facet 5"   | 38
  drum    | "Drum, rear"     | 10
}

type Metres = Int where 0 <= it <= 9

type Press =
  | toggle(Few)
  | strip_all
  | budget(Metres)
  | move(to_floor: Bool)
  | toggle_elsewhere(Few)
  | undo

fn toggle(edit plan: Plan, which: Few) {
  surface = surface_named(which.surface)
  if plan.lining.has(surface) {
    plan.strip(surface)
  } else {
    plan.line(surface) catch _ {}
  }
}

fn lined(plan: Plan) -> List<Few> { Few.all.filter(it => plan.lining.names.has(it.surface)) }

test "Undo agrees with a plain list of her earlier linings" (presses: List<Press>) {
  var plan = Plan(), steps = Steps(plan.lining), earlier = List<List<Few>>()
  for press in presses {
    before = copy plan
    match press {
      :toggle(which) | :toggle_elsewhere(which) => toggle(edit plan, which)
      :strip_all => plan.strip_all()
      :budget(metres) => plan.set_budget(metres)
      :move(to_floor) => plan.move_speaker(if to_floor { on_floor(45) } else { minbar })
      :undo => steps.undo(edit plan) catch _ {}
    }

    if press is :toggle_elsewhere(_) {
      steps.follow(plan.lining)
      if lined(plan) != lined(before) { earlier.clear() }
    } else if press is not :undo {
      steps.record(plan.lining)
      if lined(plan) != lined(before) { earlier.push(lined(before)) }
    } else if earlier.last() is some(last) and last.sum(it => it.decimetres) <= 10 * before.budget {
      expect lined(plan) == earlier.pop()
      expect (plan.speaker, plan.budget) == (before.speaker, before.budget)
    } else {
      expect plan == before
    }

    expect steps.can_undo() == not earlier.is_empty()
  }
}
