// Moves the speaker and the listener, and picks the surfaces, to make a round that suits an aim.
import random { Rng }
import ./reflection
import ./geometry
import ./habits { Habit }
import ./hall
import ./question { Question }
import ./ranking
import ./round { Round, delays }
import ./seating { Level, Place, Seating }

// Each of them goes at least this far, so that the move is plain to see.
const shortest_move = 20

// They're never closer together than this, so that their paths can be told apart.
const least_gap = 60

// Nobody would speak from under the galleries.
const last_speaker_x = 280

// The round defeats each habit in `targets`. The search only gives up once it has tried every pair
// of places.
pub fn plan(targets: [Habit], previous: Seating, seed: Int) -> Round? {
  claim if result is some(round) {
    every habit in targets { habits.is_trap(round, habit) }
  }

  claim if result is some(round) { have_both_moved(previous, round.seating) }

  var rng = random.new(seed)
  for speaker in speaker_places(edit rng) {
    for listener in shuffled(seating.places, edit rng) {
      people = Seating { speaker, listener }
      if not have_both_moved(previous, people) or not can_see_each_other(people) { continue }
      if round_for(people, targets, edit rng) is some(round) { return round }
    }
  }

  none
}

// The level is drawn first, or the minbar's one place would seldom come up.
fn speaker_places(edit rng: Rng) -> List<Place> {
  var places = List<Place>()
  for level in shuffled([Level.minbar, :floor, :platform], edit rng) {
    on_level = seating.places.filter(place => place.level == level and place.x <= last_speaker_x)
    places.append(shuffled(on_level, edit rng))
  }

  places
}

fn have_both_moved(before: Seating, after: Seating) -> Bool {
  geometry.squared_distance(before.mouth(), after.mouth()) >= shortest_move * shortest_move
    and geometry.squared_distance(before.ear(), after.ear()) >= shortest_move * shortest_move
}

fn can_see_each_other(people: Seating) -> Bool {
  (people.speaker.x - people.listener.x).abs() >= least_gap
    and reflection.is_in_sight(people.mouth(), people.ear())
}

fn round_for(people: Seating, targets: [Habit], edit rng: Rng) -> Round? {
  claim if result is some(round) {
    every habit in targets { habits.is_trap(round, habit) }
  }

  claim if result is some(round) { round.seating == people }

  fair = hall.surfaces.map(surface => Question(surface, people)).filter(it => it.is_fair())
  for questions in shuffled(choices(fair), edit rng) {
    round = Round { seating: people, questions }
    if not targets.all(habit => habits.is_trap(round, habit)) { continue }
    if is_worth_ranking(round) { return round }
  }

  none
}

// Every way to ask about four surfaces of which at least three are heard. The hall's outline goes
// anticlockwise, so taking them in reverse makes the letters read clockwise.
fn choices(questions: [Question]) -> List<List<Question>> {
  if questions.count(it => it.is_heard()) < 3 { return [] }
  var chosen: List<List<Question>> = [[]]
  for question in questions.reversed() {
    chosen.append(chosen.filter(group => group.size < 4).map(group => group + [question]))
    chosen.retain(group => group.count(it => not it.is_heard()) <= 1)
  }

  chosen.filter(group => group.size == 4)
}

// There's an echo to find, and not every order is right.
fn is_worth_ranking(round: Round) -> Bool {
  arrivals = round.earliest_first()
  arrivals.any(it => it.journey.is_echo()) and not ranking.is_accepted(delays(arrivals).reversed())
}

fn shuffled<T: Copy>(items: [T], edit rng: Rng) -> List<T> { rng.sample(items, items.size) }
