// The steps that led to her lining, which she can take back.
import extra/undo { History }
import ./lining { Lining }
import ./plan { Plan }

// `lining` is what the latest step led to.
pub type Steps { pub readonly lining: Lining, earlier: History<Lining> }
  claim @earlier.max_steps >= 50

pub fn Steps.new(start: Lining) -> Steps {
  claim identical(result.lining, start) and not result.can_undo()

  Steps { lining: start, earlier: History<Lining>.new() }
}

pub fn Steps.can_undo(self) -> Bool {
  claim result == (@before_latest() is not none)

  @earlier.can_undo()
}

// The steps as they were before the latest one, if there is one.
spec fn Steps.before_latest(self) -> Steps? {
  var back = copy self
  if back.earlier.undo(edit back.lining) { back } else { none }
}

// Notes a change that was made in this window. It's only a step if the lining is different.
pub fn Steps.record(edit self, now: Lining) {
  claim @lining == now
  claim if now == old @lining {
    identical(self, old self)
  } else {
    @before_latest() is some(back)
      and identical(back.lining, old @lining)
      and identical(back.before_latest()?.lining, (old self).before_latest()?.lining)
  }

  if now != @lining { @earlier.record(replace(edit @lining, now)) }
}

// Notes a change that was made in another window, whose work must not be undone from here.
pub fn Steps.follow(edit self, now: Lining) {
  claim @lining == now
  claim if now == old @lining { identical(self, old self) } else { not @can_undo() }

  if now != @lining { self = Steps(now) }
}

// This fails, and keeps the step, if the budget no longer covers the lining that it would put back.
pub fn Steps.undo(edit self, edit plan: Plan) {
  spec wanted = (old self).before_latest()
  claim fails == (wanted is some(it) and it.lining.cost() > 10 * old plan.budget)
  claim if succeeds and wanted is some(it) {
    identical(self, it) and identical(plan.lining, it.lining)
  } else {
    identical(self, old self) and identical(plan, old plan)
  }

  claim plan.speaker == old plan.speaker and plan.budget == old plan.budget

  if not @earlier.undo(edit @lining) { return }
  plan.replace_lining(@lining) catch refusal {
    @earlier.redo(edit @lining)
    fail refusal
  }
}
