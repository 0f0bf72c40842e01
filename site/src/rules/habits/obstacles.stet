// Telling whether someone ignores obstacles.
part of habits

spec fn is_blocked(attempt: Attempt, letter: Letter) -> Bool {
  attempt.round.questions[Int(letter)].outcome is :blocked(_)
}

fn obstacles_sign(attempt: Attempt) -> Sign? {
  spec has_obstacle = any letter: Letter { is_blocked(attempt, letter) }
  spec rules_out_each = every letter: Letter {
    if is_blocked(attempt, letter) { attempt.answer(letter) is some(:no_path) }
  }

  spec marks_each_path = every letter: Letter {
    if attempt.round.questions[Int(letter)].outcome is :heard(_) {
      attempt.answer(letter) is some(:spot(_))
    }
  }

  claim (result == some(:avoided)) == (has_obstacle and rules_out_each and marks_each_path)
  claim (result == some(:shown)) == any letter: Letter {
    is_blocked(attempt, letter) and attempt.answer(letter) is some(:spot(_))
  }

  blocked = Letter.all.filter(letter => attempt.round.question(letter).is_blocked())
  if blocked.is_empty() { return none }
  if blocked.any(letter => attempt.answer(letter) is some(:spot(_))) { return :shown }
  if blocked.any(letter => attempt.answer(letter) is none) { return none }

  // Ruling out a blocked surface only counts if she can tell it from those that have a path.
  heard = Letter.all.filter(letter => attempt.round.question(letter).is_heard())
  if heard.all(letter => attempt.answer(letter) is some(:spot(_))) { :avoided } else { none }
}
