// Telling whether someone picks the midpoint.
part of habits

// "The midpoint" may be halfway between the two people, or the middle of the surface.
pub fn midpoints(question: Question) -> [Int; 2] {
  spec last = last_spot(question.surface.edge)
  claim any spot: Int {
    is_level_with(spot, question.surface.edge, halfway_point(question.seating))
      and result[0] == if spot < 0 { 0 } else { min(spot, last) }
  }

  claim 2 * result[1] == last or 2 * result[1] == last - 1

  (edge, mouth, ear) = (question.surface.edge, question.seating.mouth(), question.seating.ear())
  halfway = spot_of(edge, ExactPoint { x: mouth.x + ear.x, y: mouth.y + ear.y, scale: 2 })
  [halfway.clamp(0, last_spot(edge)), last_spot(edge) / 2]
}

spec fn halfway_point(people: Seating) -> ExactPoint {
  ExactPoint {
    x: people.mouth().x + people.ear().x,
    y: people.mouth().y + people.ear().y,
    scale: 2,
  }
}

// Both midpoints are wrong here, with a little to spare for an unsteady hand.
pub fn defeats_midpoint(question: Question) -> Bool {
  truth = question.true_spot() else return false
  midpoints(question).all(spot => (spot - truth).abs() > tolerance + 2)
}

fn distance_to_midpoint(question: Question, spot: Int) -> Int {
  [halfway, middle] = midpoints(question)
  min((spot - halfway).abs(), (spot - middle).abs())
}

// The middle of a long surface is harder to find by eye, so it's given more room.
fn is_at_a_midpoint(question: Question, spot: Int) -> Bool {
  distance_to_midpoint(question, spot) <= max(tolerance, last_spot(question.surface.edge) / 20)
}

// The habit shows when most of her marks are at a midpoint, and that has cost her one. A bounce is
// often near a midpoint too, so in total her marks must also be much nearer the midpoints.
fn midpoint_sign(attempt: Attempt) -> Sign? {
  claim (result == some(:shown)) == shows_midpoint(marks_of(attempt))
  claim (result == some(:avoided)) == avoids_midpoint(marks_of(attempt))
  claim if result == some(:shown) { Letter.all.sum(it => lean_to_midpoint(attempt, it)) > 0 }
  claim if result == some(:shown) {
    any letter: Letter { is_marked_wrong(attempt, letter) }
  }

  claim if aims_at_midpoints(attempt, 0) and is_trap(attempt.round, :midpoint) {
    result == some(:shown)
  }

  claim if is_marked_right(attempt) and is_trap(attempt.round, :midpoint) {
    result == some(:avoided)
  }

  var marks = 0, central = 0, is_costly = false, has_escaped = false
  var from_bounces = 0, from_midpoints = 0
  for done, letter in Letter.all {
    spec so_far = marks_on(attempt, Letter.all[..done])

    invariant marks == so_far.size and central == so_far.count(it => it.is_central())
    invariant is_costly == so_far.any(it => it.is_costly())
    invariant has_escaped == so_far.any(it => it.escapes())
    invariant from_bounces == so_far.sum(it => it.from_bounce())
    invariant from_midpoints == so_far.sum(it => it.from_midpoint())
    invariant if is_costly {
      any it: Letter { is_marked_wrong(attempt, it) }
    }

    invariant from_midpoints >= 0
    invariant from_bounces - from_midpoints
      == Letter.all[..done].sum(it => lean_to_midpoint(attempt, it))
    invariant from_bounces >= 0
    invariant if aims_at_midpoints(attempt, 0) {
      central == marks and from_midpoints == 0 and every at in 0..done {
        if defeats_midpoint(attempt.round.questions[at]) { is_costly and from_bounces > 0 }
      }
    }

    invariant if is_marked_right(attempt) {
      every at in 0..done {
        has_escaped or not defeats_midpoint(attempt.round.questions[at])
      }
    }

    question = attempt.round.question(letter)
    some(:spot(spot)) = attempt.answer(letter) else continue
    truth = question.true_spot() else continue
    is_right = question.judge(:spot(spot)).is_right()
    marks += 1
    from_bounces += (spot - truth).abs()
    from_midpoints += distance_to_midpoint(question, spot)
    if is_at_a_midpoint(question, spot) {
      central += 1
      is_costly = is_costly or not is_right
    }

    has_escaped = has_escaped or (is_right and defeats_midpoint(question))
    spec mark = mark_at(question, spot, truth)
    prove identical(
      marks_on(attempt, Letter.all[..done + 1]),
      marks_on(attempt, Letter.all[..done]) + [mark],
    )
    prove is_right == (mark.from_bounce() <= 10)
  }

  if is_costly and 2 * central > marks and 2 * from_midpoints < from_bounces { return :shown }
  if has_escaped and not is_costly { :avoided } else { none }
}

// For claims, a mark on a surface that has a path, with the spots that it's compared with.
spec data Mark { spot: Int, truth: Int, halfway: Int, middle: Int, last: Int }

spec fn marks_of(attempt: Attempt) -> [Mark] { marks_on(attempt, Letter.all) }

spec fn marks_on(attempt: Attempt, letters: [Letter]) -> [Mark] {
  letters.flat_map(letter => mark_on(attempt, letter))
}

spec fn mark_on(attempt: Attempt, letter: Letter) -> [Mark] {
  question = attempt.round.question(letter)
  some(:spot(spot)) = attempt.answer(letter) else return []
  truth = question.true_spot() else return []
  [mark_at(question, spot, truth)]
}

spec fn mark_at(question: Question, spot: Int, truth: Int) -> Mark {
  middles = midpoints(question)
  last = last_spot(question.surface.edge)
  Mark { spot, truth, halfway: middles[0], middle: middles[1], last }
}

spec fn Mark.from_bounce(self) -> Int { (@spot - @truth).abs() }
spec fn Mark.from_midpoint(self) -> Int { min((@spot - @halfway).abs(), (@spot - @middle).abs()) }
spec fn Mark.is_central(self) -> Bool { @from_midpoint() <= 10 or 20 * @from_midpoint() <= @last }
spec fn Mark.is_costly(self) -> Bool { @is_central() and @from_bounce() > 10 }

spec fn Mark.escapes(self) -> Bool {
  @from_bounce() <= 10 and (@halfway - @truth).abs() > 12 and (@middle - @truth).abs() > 12
}

spec fn shows_midpoint(marks: [Mark]) -> Bool {
  2 * marks.count(it => it.is_central()) > marks.size
    and marks.any(it => it.is_costly())
    and 2 * marks.sum(it => it.from_midpoint()) < marks.sum(it => it.from_bounce())
}

spec fn avoids_midpoint(marks: [Mark]) -> Bool {
  marks.any(it => it.escapes()) and not marks.any(it => it.is_costly())
}

// How much nearer a mark is to a midpoint than to the true bounce, if there is one.
spec fn lean_to_midpoint(attempt: Attempt, letter: Letter) -> Int {
  question = attempt.round.question(letter)
  some(:spot(spot)) = attempt.answer(letter) else return 0
  truth = question.true_spot() else return 0
  middles = midpoints(question)
  (spot - truth).abs() - min((spot - middles[0]).abs(), (spot - middles[1]).abs())
}

spec fn is_marked_wrong(attempt: Attempt, letter: Letter) -> Bool {
  attempt.verdict(letter) is some(verdict) and not verdict.is_right()
}

spec fn aims_at_midpoints(attempt: Attempt, stray: Int) -> Bool {
  every letter: Letter {
    question = attempt.round.question(letter)
    if question.is_heard() {
      attempt.answer(letter) is some(:spot(spot))
        and any midpoint in midpoints(question) { (spot - midpoint).abs() <= stray }
    }
  }
}
