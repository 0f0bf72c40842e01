// Moves the speaker and the listener, and picks the surfaces, to make a round that suits an aim.
import random { Rng }
import ./clearance { Leg, never_meet }
import ./reflection
import ./geometry
import ./habits { Habit }
import ./hall
import ./question { Question }
import ./ranking
import ./round { Round, are_different, delays }
import ./seating { Level, Place, Seating }

// Each of them goes at least this far, so that the move is plain to see.
const shortest_move = 20

// They're never closer together than this, so that their paths can be told apart.
const least_gap = 60

// Nobody would speak from under the galleries.
const last_speaker_x = 280

// The round defeats each habit in `targets`. The search only gives up once it has tried every pair
// of places.
pub fn plan(targets: [Habit], previous: Seating, seed: Int) -> Round? {
  claim if result is some(round) {
    every habit in targets { habits.is_trap(round, habit) }
  }

  claim if result is some(round) {
    are_two_metres_apart(previous, round.seating) and is_worth_asking(round)
  }

  var rng = random.new(seed)
  for speaker in speaker_places(edit rng) {
    for listener in shuffled(seating.places, edit rng) {
      people = Seating { speaker, listener }
      if not have_both_moved(previous, people) or not can_see_each_other(people) { continue }
      if round_for(people, targets, edit rng) is some(round) { return round }
    }
  }

  none
}

// The direct sound gets through, the questions are fair, and there are three or more reflections.
// One of those is an echo, and some two are far enough apart to be put in the wrong order.
pub spec fn is_worth_asking(round: Round) -> Bool {
  has_clear_view(round.seating) and has_wrong_order(round) and asks_fairly(round)
}

spec fn has_clear_view(people: Seating) -> Bool {
  direct = Leg { start: people.mouth(), end: people.ear().exact() }
  (people.mouth().x - people.ear().x).abs() >= 60
    and every surface in hall.surfaces { never_meet(direct, surface.edge) }
}

spec fn has_wrong_order(round: Round) -> Bool {
  any a in round.arrivals() {
    any b in round.arrivals() { a.journey.delay_ms - b.journey.delay_ms > 5 }
  }
}

spec fn asks_fairly(round: Round) -> Bool {
  (every question in round.questions { question.is_fair() and hall.surfaces.has(question.surface) })
    and round.questions.count(it => it.is_heard()) >= 3
    and any arrival in round.arrivals() { arrival.journey.delay_ms >= 50 }
}

// The level is drawn first, or the minbar's one place would seldom come up.
fn speaker_places(edit rng: Rng) -> List<Place> {
  var places = List<Place>()
  for level in shuffled([Level.minbar, :floor, :platform], edit rng) {
    on_level = seating.places.filter(place => place.level == level and place.x <= last_speaker_x)
    places.append(shuffled(on_level, edit rng))
  }

  places
}

// Both the mouth and the ear are 2 m or more from where they were.
pub spec fn are_two_metres_apart(before: Seating, after: Seating) -> Bool {
  [(before.mouth(), after.mouth()), (before.ear(), after.ear())].all(
    ((a, b)) => (a.x - b.x) * (a.x - b.x) + (a.y - b.y) * (a.y - b.y) >= 20 * 20
  )
}

fn have_both_moved(before: Seating, after: Seating) -> Bool {
  geometry.squared_distance(before.mouth(), after.mouth()) >= shortest_move * shortest_move
    and geometry.squared_distance(before.ear(), after.ear()) >= shortest_move * shortest_move
}

fn can_see_each_other(people: Seating) -> Bool {
  (people.speaker.x - people.listener.x).abs() >= least_gap
    and reflection.is_in_sight(people.mouth(), people.ear())
}

fn round_for(people: Seating, targets: [Habit], edit rng: Rng) -> Round? {
  proved require has_clear_view(people)
  claim if result is some(round) {
    every habit in targets { habits.is_trap(round, habit) }
  }

  claim if result is some(round) { round.seating == people and is_worth_asking(round) }

  fair = fair_questions(people)
  for questions in shuffled(choices(fair), edit rng) {
    prove is_choice_from(fair, questions)
    round = Round.asking(people, questions)
    if not targets.all(habit => habits.is_trap(round, habit)) { continue }
    if is_worth_ranking(round) { return round }
  }

  none
}

fn fair_questions(people: Seating) -> List<Question> {
  claim are_different(result)
  claim every it in result {
    it.seating == people and it.is_fair() and hall.surfaces.has(it.surface)
  }

  var fair = List<Question>()
  for done, surface in hall.surfaces {
    invariant every it in fair {
      it.seating == people and it.is_fair() and hall.surfaces[..done].has(it.surface)
    }

    // This surface hasn't come up before.
    prove not hall.surfaces[..done].has(surface)
    question = Question(surface, people)
    if question.is_fair() { fair.push(question) }
  }

  fair
}

// Every way to ask about four surfaces of which at least three are heard. The hall's outline goes
// anticlockwise, so taking them in reverse makes the letters read clockwise.
fn choices(questions: [Question]) -> List<List<Question>> {
  proved require are_different(questions)
  claim every group in result { group.size == 4 and is_choice_from(questions, group) }

  if questions.count(it => it.is_heard()) < 3 { return [] }
  var chosen: List<List<Question>> = [[]]
  for at, question in reverse questions {
    invariant every group in chosen { is_choice_from(questions[at..], group) }

    prove every group in chosen {
      are_different(group + [question])
        and every it in group + [question] { questions[at..].has(it) }
    }

    chosen.append(chosen.filter(group => group.size < 4).map(group => group + [question]))
    chosen.retain(group => group.count(it => not it.is_heard()) <= 1)
  }

  chosen.filter(group => group.size == 4)
}

spec fn is_choice_from(questions: [Question], group: [Question]) -> Bool {
  are_different(group)
    and group.count(it => not it.is_heard()) <= 1
    and every question in group { questions.has(question) }
}

// There's an echo to find, and not every order is right.
fn is_worth_ranking(round: Round) -> Bool {
  claim if result { has_wrong_order(round) }
  claim if result {
    any arrival in round.arrivals() { arrival.journey.delay_ms >= 50 }
  }

  arrivals = round.earliest_first()
  backwards = delays(arrivals).reversed()
  prove every delay in backwards {
    any it in round.arrivals() { it.journey.delay_ms == delay }
  }

  arrivals.any(it => it.journey.is_echo()) and not ranking.is_accepted(backwards)
}

fn shuffled<T: Copy>(items: [T], edit rng: Rng) -> List<T> { rng.sample(items, items.size) }
