// Imaginary trainees, each with some habits or none, play through the drill.
import random { Rng }
import ./clearance { Half }
import ./helpers { rank_by }
import ./question { Answer, Question, last_spot, spot_of }
import ./round { Arrival, Letter }

// Where she means to mark a surface that has a path.
type Pick = bounce | halfway | surface_middle

// What she does with a surface that has none. If she sees through an obstacle, she marks the bounce
// behind it.
type Silence = ruled_out | seen_through | marked_anyway

// She has a pick for each letter, and ranks by the half that she counts, or by the full path. Each
// mark strays by up to `stray` decimetres, and she misjudges each length by up to as much.
data Trainee {
  picks: [Pick; 4] = [:bounce; 4],
  silence: Silence = :ruled_out,
  counts: Half? = none,
  stray: Int = 0,
}

const careful = Trainee {}

fn Trainee.intended_spot(self, letter: Letter, question: Question) -> Int? {
  if @silence == :seen_through and question.outcome is :blocked(blockage) {
    return spot_of(question.surface.edge, blockage.bounce)
  }

  if not question.is_heard() and @silence != :marked_anyway { return none }
  match @picks[Int(letter)] {
    :bounce => question.true_spot()
    :halfway => habits.midpoints(question)[0]
    :surface_middle => habits.midpoints(question)[1]
  }
}

fn Trainee.intended_length(self, arrival: Arrival) -> Int {
  match @counts {
    some(:outward) => arrival.journey.outward
    some(:back) => arrival.journey.back
    none => arrival.journey.full()
  }
}

fn Trainee.strayed(self, edit rng: Rng) -> Int { rng.below(2 * @stray + 1) - @stray }

// Her rounds so far. The seed decides which rounds she gets, and how she strays.
data Course { seed: Int, rng: Rng, progress: Progress = Progress {} }

fn Course.new(seed: Int) -> Course { Course { seed, rng: random.new(seed) } }

// Plays the next round, and records it. She can't mark past the end of a surface.
fn Course.play(edit self, trainee: Trainee) -> Attempt {
  var attempt = Attempt(@progress.next_round())
  for letter in Letter.all {
    question = attempt.round.question(letter)
    attempt.give(letter, match trainee.intended_spot(letter, question) {
      some(spot) =>
        Answer.spot((spot + trainee.strayed(edit @rng)).clamp(0, last_spot(question.surface.edge)))
      none => Answer.no_path
    })
  }

  var errors = List<Int>()
  for _ in Letter.all { errors.push(trainee.strayed(edit @rng) * 100_000) }

  rank_by(edit attempt, arrival => trainee.intended_length(arrival) + errors[Int(arrival.letter)])

  // A steady trainee leaves nothing to chance, so her rounds follow plainly from the seed.
  next_seed = if trainee.stray == 0 {
    @seed + @progress.rounds_played
  } else {
    @rng.below(1_000_000)
  }

  @progress.record(attempt, next_seed)
  attempt
}

fn coach_after(rounds: Int, trainee: Trainee, seed: Int) -> Coach {
  var course = Course(seed)
  for _ in 0..rounds { _ = course.play(trainee) }

  course.progress.coach
}

const all_clear = Coach { midpoint: :clear, obstacles: :clear, half_journey: :clear }

test "a careful trainee gets full marks, and is cleared of every habit within a set" (seed: u16) {
  var course = Course(seed)
  for _ in 0..rounds_per_set {
    expect course.progress.aim() is not :challenge(_) and not course.progress.is_set_over()
    _ = course.play(careful)
  }

  expect course.progress.is_set_over()
  expect course.progress.scores.all(it => it.right_marks == 4 and it.is_ranked_right)
  expect course.progress.coach == all_clear

  _ = course.play(careful)
  expect course.progress.scores.size == 1
}

const shortcuts: List<(Trainee, Habit)> = [
  (Trainee { picks: [:halfway; 4] }, :midpoint),
  (Trainee { picks: [:surface_middle; 4] }, :midpoint),
  (Trainee { silence: :seen_through }, :obstacles),
  (Trainee { counts: :outward }, :half_journey),
  (Trainee { counts: :back }, :half_journey),
]

fn has_no_habit_but(habit: Habit, coach: Coach) -> Bool {
  Habit.all.all(other => other == habit or coach.standing(other) is :clear | :untested)
}

test "a habit is noticed within four rounds, costs her in each challenge, and can be overcome" (
  seed: u16,
  which: u8,
) {
  (trainee, habit) = shortcuts[which % 5]
  var course = Course(seed)
  for _ in 0..4 { _ = course.play(trainee) }

  for _ in 0..2 {
    expect course.progress.aim() == :challenge(habit)
    attempt = course.play(trainee)
    expect attempt.right_marks() < 4 or not attempt.is_ranked_right()
  }

  for _ in 0..2 {
    expect course.progress.aim() == :challenge(habit)
    _ = course.play(careful)
  }

  expect course.progress.coach.standing(habit) == :overcome
  expect has_no_habit_but(habit, course.progress.coach)
}

test "picking the midpoint of every surface, blocked or not, is noticed within four rounds" {
  trainee = Trainee { picks: [:halfway; 4], silence: :marked_anyway }
  expect coach_after(4, trainee, 21).midpoint == :noticed
}

test "counting half the journey is noticed within a set in someone who also ignores obstacles" {
  coach = coach_after(rounds_per_set, Trainee { silence: :seen_through, counts: :back }, 1)
  expect coach.obstacles == :noticed and coach.half_journey == :noticed
}

test "whichever habits she has together, just those are noticed within a set" {
  set_time_limit(120s)
  pick = each(Pick.bounce, :halfway, :surface_middle)
  silence = each(Silence.ruled_out, :seen_through)
  counts = each(none, some(Half.outward), some(Half.back))
  expected = [pick != :bounce, silence != :ruled_out, counts is not none].map(
    has_habit => if has_habit { Standing.noticed } else { :clear }
  )
  for seed in 0..100 by 10 {
    coach = coach_after(rounds_per_set, Trainee { picks: [pick; 4], silence, counts }, seed)
    expect [coach.midpoint, coach.obstacles, coach.half_journey] == expected
  }
}

// Which midpoint she picks on each surface, and what she does about everything else.
data Whims { picks_middle: [Bool; 4], marks_silent: Bool, counts: Half? }

fn Whims.trainee(self) -> Trainee {
  var trainee = Trainee { counts: @counts }
  if @marks_silent { trainee.silence = :marked_anyway }
  for at, is_middle in @picks_middle {
    trainee.picks[at] = if is_middle { :surface_middle } else { :halfway }
  }

  trainee
}

test "always picking a midpoint is noticed and challenged, whatever else she does" (
  seed: u16,
  rounds: [Whims; 7],
) {
  var course = Course(seed), was_challenged = false
  for turn, whims in rounds {
    was_challenged = was_challenged or course.progress.aim() == :challenge(:midpoint)
    _ = course.play(whims.trainee())
    expect turn < 3 or course.progress.coach.midpoint == :noticed
  }

  expect was_challenged
}

// The round in which her habit is first noticed, if that's within a set. No other may be suspected.
fn round_of_noticing(trainee: Trainee, habit: Habit, seed: Int) -> Int? {
  var course = Course(seed)
  for number in 1..=rounds_per_set {
    _ = course.play(trainee)
    expect has_no_habit_but(habit, course.progress.coach)
    if course.progress.coach.standing(habit) == :noticed { return number }
  }

  none
}

// An unlucky run of strays can hide any habit, so this is about a hundred trainees and not each
// one.
test "a habit is still noticed in trainees whose aim is off by up to half a metre" {
  set_time_limit(120s)
  (steady, habit) = shortcuts[each(0..5)]
  trainee = Trainee { ..steady, stray: 5 }
  rounds = List.filled_by(100, seed => round_of_noticing(trainee, habit, seed))
  expect rounds.all(it => it is not none)
  expect rounds.count(it => it is some(number) and number <= 4) >= 95
}

test "a careful trainee whose aim is off by up to 80 cm gets full marks, and no blame" (seed: u16) {
  var course = Course(seed)
  for _ in 0..rounds_per_set {
    attempt = course.play(Trainee { stray: 8 })
    expect Habit.all.all(habit => habits.sign_of(attempt, habit) != some(:shown))
  }

  expect course.progress.scores.all(it => it.right_marks == 4 and it.is_ranked_right)
  expect course.progress.coach == all_clear
}
