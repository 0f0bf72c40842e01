// Telling whether someone picks the midpoint.
part of habits

// "The midpoint" may be halfway between the two people, or the middle of the surface.
pub fn midpoints(question: Question) -> [Int; 2] {
  spec last = last_spot(question.surface.edge)
  claim any spot: Int {
    is_level_with(spot, question.surface.edge, halfway_point(question.seating))
      and result[0] == if spot < 0 { 0 } else { min(spot, last) }
  }

  claim 2 * result[1] == last or 2 * result[1] == last - 1

  (edge, mouth, ear) = (question.surface.edge, question.seating.mouth(), question.seating.ear())
  halfway = spot_of(edge, ExactPoint { x: mouth.x + ear.x, y: mouth.y + ear.y, scale: 2 })
  [halfway.clamp(0, last_spot(edge)), last_spot(edge) / 2]
}

spec fn halfway_point(people: Seating) -> ExactPoint {
  ExactPoint {
    x: people.mouth().x + people.ear().x,
    y: people.mouth().y + people.ear().y,
    scale: 2,
  }
}

// Both midpoints are wrong here, with a little to spare for an unsteady hand.
pub fn defeats_midpoint(question: Question) -> Bool {
  truth = question.true_spot() else return false
  midpoints(question).all(spot => (spot - truth).abs() > tolerance + 2)
}

fn distance_to_midpoint(question: Question, spot: Int) -> Int {
  [halfway, middle] = midpoints(question)
  min((spot - halfway).abs(), (spot - middle).abs())
}

// The middle of a long surface is harder to find by eye, so it's given more room.
fn is_at_a_midpoint(question: Question, spot: Int) -> Bool {
  distance_to_midpoint(question, spot) <= max(tolerance, last_spot(question.surface.edge) / 20)
}

// How her mark on a surface that has a path compares with the bounce and the midpoints.
data Reading {
  from_bounce: Int,
  from_midpoint: Int,
  is_central: Bool,
  is_right: Bool,
  do_midpoints_fail: Bool,
}

fn reading_of(attempt: Attempt, letter: Letter) -> Reading? {
  claim match mark_on(attempt, letter) {
    some(mark) => result is some(reading) and is_reading_of(reading, mark)
    none => result is none
  }

  question = attempt.round.question(letter)
  some(:spot(spot)) = attempt.answer(letter) else return none
  truth = try question.true_spot()
  Reading {
    from_bounce: (spot - truth).abs(),
    from_midpoint: distance_to_midpoint(question, spot),
    is_central: is_at_a_midpoint(question, spot),
    is_right: question.judge(:spot(spot)).is_right(),
    do_midpoints_fail: defeats_midpoint(question),
  }
}

// The habit shows when most of her marks are at a midpoint, and that has cost her one. A bounce is
// often near a midpoint too, so in total her marks must also be much nearer the midpoints.
fn midpoint_sign(attempt: Attempt) -> Sign? {
  claim (result == some(:shown)) == shows_midpoint(marks_of(attempt))
  claim (result == some(:avoided)) == avoids_midpoint(marks_of(attempt))

  marks = Letter.all.filter_map(letter => reading_of(attempt, letter))
  proof totals_agree(marks, marks_of(attempt))
  if not marks.any(it => it.is_central and not it.is_right) {
    return if marks.any(it => it.is_right and it.do_midpoints_fail) { :avoided } else { none }
  }

  are_most_central = 2 * marks.count(it => it.is_central) > marks.size
  are_much_nearer = 2 * marks.sum(it => it.from_midpoint) < marks.sum(it => it.from_bounce)
  if are_most_central and are_much_nearer { :shown } else { none }
}

// The rest states the rule again for the claims, with its own measures and figures, so that one
// slip can't change both.

// A mark on a surface that has a path, with the spots that it's compared with.
spec data Mark { spot: Int, truth: Int, halfway: Int, middle: Int, last: Int }

spec fn marks_of(attempt: Attempt) -> [Mark] {
  Letter.all.filter_map(letter => mark_on(attempt, letter))
}

spec fn mark_on(attempt: Attempt, letter: Letter) -> Mark? {
  question = attempt.round.question(letter)
  some(:spot(spot)) = attempt.answer(letter) else return none
  truth = try question.true_spot()
  middles = midpoints(question)
  last = last_spot(question.surface.edge)
  Mark { spot, truth, halfway: middles[0], middle: middles[1], last }
}

spec fn Mark.from_bounce(self) -> Int { (@spot - @truth).abs() }
spec fn Mark.from_midpoint(self) -> Int { min((@spot - @halfway).abs(), (@spot - @middle).abs()) }
spec fn Mark.is_central(self) -> Bool { @from_midpoint() <= 10 or 20 * @from_midpoint() <= @last }
spec fn Mark.is_costly(self) -> Bool { @is_central() and @from_bounce() > 10 }

spec fn Mark.escapes(self) -> Bool {
  @from_bounce() <= 10 and (@halfway - @truth).abs() > 12 and (@middle - @truth).abs() > 12
}

spec fn shows_midpoint(marks: [Mark]) -> Bool {
  2 * marks.count(it => it.is_central()) > marks.size
    and marks.any(it => it.is_costly())
    and 2 * marks.sum(it => it.from_midpoint()) < marks.sum(it => it.from_bounce())
}

spec fn avoids_midpoint(marks: [Mark]) -> Bool {
  marks.any(it => it.escapes()) and not marks.any(it => it.is_costly())
}

spec fn aims_at_midpoints(attempt: Attempt, stray: Int) -> Bool {
  every letter: Letter {
    question = attempt.round.question(letter)
    if question.is_heard() {
      attempt.answer(letter) is some(:spot(spot))
        and any midpoint in midpoints(question) { (spot - midpoint).abs() <= stray }
    }
  }
}
