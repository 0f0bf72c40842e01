// A round asks about four surfaces, with the speaker and the listener in one pair of places.
import json { Json }
import extra/sortable/moves { Move }
import ./hall
import ./question { Answer, Question, Verdict }
import ./ranking
import ./reflection { Path }
import ./seating { Place, Seating }
import ./timing { Journey }

pub table Letter | label: Str {
  a              | "A"
  b              | "B"
  c              | "C"
  d              | "D"
}

pub Letter is Json

pub type Round { pub readonly seating: Seating, pub readonly questions: List<Question> }
  where questions.size == 4
  // Each question is about the people who are drawn, and no surface is asked about twice.
  claim every question in @questions { question.seating == @seating }
  claim are_different(@questions)

pub spec fn are_different(questions: [Question]) -> Bool {
  every later in 0..questions.size {
    every earlier in 0..later { questions[earlier].surface != questions[later].surface }
  }
}

pub fn Round.new(seating: Seating, surfaces: [hall.Surface]) -> Round {
  require hall.has_no_repeats(surfaces)

  var questions = List<Question>()
  for done, surface in surfaces {
    invariant questions.size == done

    questions.push(Question(surface, seating))
  }

  Round { seating, questions }
}

// This is for questions that have already been worked out.
pub fn Round.asking(seating: Seating, take questions: List<Question>) -> Round {
  proved require are_different(questions)
  proved require every question in questions { question.seating == seating }

  Round { seating, questions }
}

// Everyone starts here. It has an echo from the dome, an obstacle, and well-spaced arrivals.
pub fn opening() -> Round {
  seating = Seating {
    speaker: Place { level: :minbar, x: 10 },
    listener: Place { level: :floor, x: 230 },
  }

  names = ["Front half-dome, crown", "Dome facet 5", "Rear half-dome, low", "Floor"]
  Round(seating, names.map(name => hall.surface_named(name)))
}

pub fn Round.question(self, letter: Letter) -> read Question { @questions[Int(letter)] }

pub data Arrival { key letter: Letter, path: Path, journey: Journey }

pub fn Round.arrival(self, letter: Letter) -> Arrival? {
  path = try @question(letter).outcome.path()
  Arrival { letter, path, journey: Journey(path) }
}

// The reflections that reach the listener, by letter.
pub fn Round.arrivals(self) -> List<Arrival> {
  claim every it in result {
    @questions[Int(it.letter)].outcome == :heard(it.path)
      and timing.is_timing_of(it.journey, it.path)
  }

  claim result.map(it => it.letter)
    == Letter.all.filter(it => @questions[Int(it)].outcome is :heard(_))

  Letter.all.filter_map(letter => @arrival(letter))
}

// The surfaces that send the listener nothing.
pub fn Round.silent(self) -> List<Letter> {
  claim every letter: Letter {
    result.has(letter) == (@questions[Int(letter)].outcome is not :heard(_))
  }

  Letter.all.filter(it => not @question(it).is_heard())
}

pub fn Round.earliest_first(self) -> List<Arrival> {
  claim is_permutation(result, @arrivals())
  claim every i in 1..result.size {
    result[i - 1].journey.outward + result[i - 1].journey.back
      <= result[i].journey.outward + result[i].journey.back
  }

  @arrivals().sorted_by(arrival => arrival.journey.full())
}

pub fn delays(arrivals: [Arrival]) -> List<Int> { arrivals.map(it => it.journey.delay_ms) }

// What the trainee has made of a round so far. `order` has the arrival that she thinks is first at
// its front.
pub type Attempt {
  pub readonly round: Round,
  answers: [Answer?; 4] = [none; 4],
  pub readonly order: List<Arrival>,
}
  // She ranks each of the round's arrivals once, and nothing else.
  claim is_permutation(@order, @round.arrivals())

pub fn Attempt.new(round: Round) -> Attempt {
  claim result.round == round and every letter: Letter { result.answer(letter) is none }

  Attempt { round, order: round.arrivals() }
}

pub fn Attempt.answer(self, letter: Letter) -> Answer? { @answers[Int(letter)] }

pub fn Attempt.give(edit self, letter: Letter, answer: Answer?) {
  claim every it: Letter {
    @answer(it) == if it == letter { answer } else { (old self).answer(it) }
  }

  claim @round == old @round and @order == old @order

  @answers[Int(letter)] = answer
}

pub fn Attempt.reorder(edit self, move: Move<Letter>) {
  claim @round == old @round and @answers == old @answers

  move.apply(edit @order, it => it.letter)
}

// Puts her arrivals in the order of these letters.
pub fn Attempt.arrange(edit self, letters: [Letter]) {
  @order.sort_by(it => letters.find(it.letter) else letters.size)
}

pub fn Attempt.unanswered(self) -> List<Letter> { Letter.all.filter(it => @answer(it) is none) }

pub fn Attempt.verdict(self, letter: Letter) -> Verdict? {
  @round.question(letter).judge(try @answer(letter))
}

// She has rightly answered the question that has this letter. A blank is never right.
spec fn Attempt.scores_on(self, letter: Letter) -> Bool {
  @answers[Int(letter)] is some(answer) and @round.questions[Int(letter)].judge(answer).is_right()
}

pub fn Attempt.right_marks(self) -> Int {
  claim result == Letter.all.count(letter => @scores_on(letter))

  Letter.all.count(letter => @verdict(letter) is some(verdict) and verdict.is_right())
}

pub fn Attempt.is_ranked_right(self) -> Bool {
  claim result == every later in 0..@order.size {
    every earlier in 0..later {
      @order[earlier].journey.delay_ms - @order[later].journey.delay_ms <= 5
    }
  }

  ranking.is_accepted(delays(@order))
}
