import ./geometry { Edge, ExactPoint, Point }
import ./hall { Structure, Surface }
import ./place_helpers { every_seating, on_floor }
import ./round { opening }

const aims: List<List<Habit>> = [
  [:midpoint],
  [:obstacles],
  [:half_journey],
  [],
  [:midpoint, :obstacles],
  [:midpoint, :half_journey],
  [:obstacles, :half_journey],
]

fn planned(targets: [Habit], seed: Int) -> Round {
  plan(targets, opening().seating, seed) else panic("there's no such round")
}

test "a round asks fairly about four surfaces, of which three or more are heard" (
  seed: u16,
  aim: u8,
) {
  round = planned(aims[aim % aims.size], seed)
  expect Set.of(round.questions.map(it => it.surface.name)).size == 4
  expect round.questions.all(it => it.is_fair() and it.seating == round.seating)
  expect round.arrivals().size >= 3 and round.arrivals().any(it => it.journey.delay_ms >= 50)
}

fn are_far_apart(a: Seating, b: Seating) -> Bool {
  least = 4 * shortest_move * shortest_move
  geometry.squared_distance(a.mouth(), b.mouth()) >= least
    and geometry.squared_distance(a.ear(), b.ear()) >= least
}

// Every seating that the planner's search would accept, if it got that far.
fn seatings_for(targets: [Habit]) -> List<Seating> {
  var found = List<Seating>(), rng = random.new(0)
  for speaker in speaker_places(edit rng) {
    for listener in seating.places {
      people = Seating { speaker, listener }
      if can_see_each_other(people) and round_for(people, targets, edit rng) is not none {
        found.push(people)
      }
    }
  }

  found
}

// Wherever the last speaker was, that rules out one of three such rounds at most, and so does the
// last listener.
test "every aim has three rounds so far apart that one is always left to move to" {
  set_time_limit(120s)
  for targets in aims {
    found = seatings_for(targets)
    expect found.any(
      a => found.any(
        b => are_far_apart(a, b) and found.any(c => are_far_apart(a, c) and are_far_apart(b, c))
      )
    )
  }
}

// This is where most rounds that defeat both habits are, so it leaves the fewest to move to.
test "the search goes on until it finds one of the last few rounds" (seed: u16) {
  previous = Seating { speaker: on_floor(135), listener: on_floor(330) }
  expect plan([:obstacles, :half_journey], previous, seed) is not none
}

// The least and the most that a half can be shifted to its left, in decimetres, and touch an edge.
fn shifts_onto(edge: Edge, person: Point, bounce: ExactPoint) -> (F64, F64)? {
  dx = F64(bounce.x) / F64(bounce.scale) - F64(person.x)
  dy = F64(bounce.y) / F64(bounce.scale) - F64(person.y)
  length = dx.hypot(dy)
  [(from_ahead, from_left), (to_ahead, to_left)] = [edge.from, edge.to].map(corner => {
    (x, y) = (F64(corner.x - person.x), F64(corner.y - person.y))
    ((x * dx + y * dy) / length, (y * dx - x * dy) / length)
  }) else panic("an edge has two ends")

  // Only the part of the edge that's abreast of the half counts.
  if max(from_ahead, to_ahead) < 0.0 or min(from_ahead, to_ahead) > length { return none }
  slope = if from_ahead == to_ahead { 0.0 } else { (to_left - from_left) / (to_ahead - from_ahead) }
  first = from_left + slope * (from_ahead.clamp(0.0, length) - from_ahead)
  last = to_left + slope * (to_ahead.clamp(0.0, length) - to_ahead)
  (min(first, last), max(first, last))
}

// How far a half has to shift, to whichever side is nearer, to get past this structure.
fn shift_past(structure: Structure, mirror: Surface, person: Point, bounce: ExactPoint) -> F64 {
  spans = hall.surfaces
    .filter(it => it.structure == structure and it != mirror)
    .filter_map(it => shifts_onto(it.edge, person, bounce))
  var left = 0.0, right = 0.0

  // It's still in the way for as long as one of its edges takes over from another.
  for _ in spans {
    for (least, most) in spans {
      if least <= left and most >= right { (left, right) = (max(left, most), min(right, least)) }
    }
  }

  min(left, -right)
}

// How far the more deeply blocked half would have to shift, if the question is blocked.
fn depth_of(question: Question) -> F64? {
  :blocked(blockage) = question.outcome else return none
  [question.seating.mouth(), question.seating.ear()]
    .flat_map(
      person => Structure.all.map(it => shift_past(it, question.surface, person, blockage.bounce))
    )
    .max()
}

test "a path that cuts a corner by 5 mm is measured as that deep" {
  people = Seating { speaker: on_floor(225), listener: on_floor(165) }
  depth = depth_of(Question(hall.surface_named("Front half-dome, low"), people))
  expect depth is some(decimetres) and decimetres.round_to(2) == 0.05
}

// Every round is one of these choices. Some shallower paths pass `is_fair`, but only at places
// that have no clear view or too few reflections for a round.
test "in every blocked path that a round can ask about, a half is over 18 cm from getting past" {
  set_time_limit(120s)
  var measured = 0
  expect opening().questions.filter_map(depth_of).all(depth => depth > 1.8)
  for people in every_seating() {
    if not can_see_each_other(people) { continue }
    for questions in choices(fair_questions(people)) {
      for depth in questions.filter_map(depth_of) {
        expect depth > 1.8
        measured += 1
      }
    }
  }

  expect measured > 1000
}
