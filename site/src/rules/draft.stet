// An unfinished round, as it's saved.
import json { Json }
import ./question { Answer, last_spot }
import ./round { Attempt, Letter, Round }
import ./seating { Seating }

// It says which round it's about, since another version of the page may plan a different one.
pub type Draft {
  seating: Seating,
  surfaces: List<Text>,
  answers: [Answer?; 4],
  order: List<Letter>,
  pub readonly are_marks_checked: Bool,
} where not are_marks_checked or answers.all(it => it is not none)

pub Draft is Json

pub fn Draft.new(attempt: Attempt, are_marks_checked: Bool) -> Draft {
  Draft {
    seating: attempt.round.seating,
    surfaces: surface_names(attempt.round),
    answers: [attempt.answer(:a), attempt.answer(:b), attempt.answer(:c), attempt.answer(:d)],
    order: attempt.order.map(it => it.letter),
    are_marks_checked,
  }
}

// Returns none if the draft isn't about this round, or has a mark that's off its surface.
pub fn Draft.resume(self, round: Round) -> Attempt? {
  if @seating != round.seating or @surfaces != surface_names(round) { return none }
  var attempt = Attempt(round)
  for letter in Letter.all {
    answer = @answers[Int(letter)]
    last = last_spot(round.question(letter).surface.edge)
    if answer is some(:spot(spot)) and not 0 <= spot <= last { return none }
    attempt.give(letter, answer)
  }

  attempt.arrange(@order)
  attempt
}

fn surface_names(round: Round) -> List<Text> { round.questions.map(it => it.surface.name) }
