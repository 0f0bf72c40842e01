import ./round { opening }

const aims: List<List<Habit>> = [
  [:midpoint],
  [:obstacles],
  [:half_journey],
  [],
  [:midpoint, :obstacles],
  [:midpoint, :half_journey],
  [:obstacles, :half_journey],
]

fn planned(targets: [Habit], seed: Int) -> Round {
  plan(targets, opening().seating, seed) else panic("there's no such round")
}

test "a round asks fairly about four surfaces, of which three or more are heard" (
  seed: u16,
  aim: u8,
) {
  round = planned(aims[aim % aims.size], seed)
  expect Set.of(round.questions.map(it => it.surface.name)).size == 4
  expect round.questions.all(it => it.is_fair() and it.seating == round.seating)
  expect round.arrivals().size >= 3 and round.arrivals().any(it => it.journey.delay_ms >= 50)
}

fn are_far_apart(a: Seating, b: Seating) -> Bool {
  least = 4 * shortest_move * shortest_move
  geometry.squared_distance(a.mouth(), b.mouth()) >= least
    and geometry.squared_distance(a.ear(), b.ear()) >= least
}

// Every seating that the planner's search would accept, if it got that far.
fn seatings_for(targets: [Habit]) -> List<Seating> {
  var found = List<Seating>(), rng = random.new(0)
  for speaker in speaker_places(edit rng) {
    for listener in seating.places {
      people = Seating { speaker, listener }
      if can_see_each_other(people) and round_for(people, targets, edit rng) is not none {
        found.push(people)
      }
    }
  }

  found
}

// Wherever the last speaker was, that rules out one of three such rounds at most, and so does the
// last listener.
test "every aim has three rounds so far apart that one is always left to move to" {
  set_time_limit(120s)
  for targets in aims {
    found = seatings_for(targets)
    expect found.any(
      a => found.any(
        b => are_far_apart(a, b) and found.any(c => are_far_apart(a, c) and are_far_apart(b, c))
      )
    )
  }
}

// This is where most rounds that defeat both habits are, so it leaves the fewest to move to.
test "the search goes on until it finds one of the last few rounds" (seed: u16) {
  previous = Seating {
    speaker: Place { level: :floor, x: 135 },
    listener: Place { level: :floor, x: 330 },
  }

  expect plan([:obstacles, :half_journey], previous, seed) is not none
}
