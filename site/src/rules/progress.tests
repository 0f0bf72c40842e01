// Imaginary trainees, each with one habit or none, play through the drill.
import random { Rng }
import ./helpers { rank_by }
import ./question { Answer, Question, last_spot, spot_of }
import ./round { Arrival, Letter }

type Trainee = careful | halfway | surface_middle | sees_through | outward_only | back_only

fn mark(trainee: Trainee, question: Question) -> Answer {
  if trainee == :sees_through and question.outcome is :blocked(blockage) {
    return :spot(spot_of(question.surface.edge, blockage.bounce))
  }

  truth = question.true_spot() else return :no_path
  match trainee {
    :halfway => :spot(habits.midpoints(question)[0])
    :surface_middle => :spot(habits.midpoints(question)[1])
    else => :spot(truth)
  }
}

table counted(trainee: Trainee, arrival: Arrival) -> Int {
  :outward_only | _ => arrival.journey.outward
  :back_only    | _ => arrival.journey.back
  _             | _ => arrival.journey.full()
}

fn play(edit progress: Progress, trainee: Trainee, seed: Int) -> Attempt {
  var attempt = Attempt(progress.next_round())
  for letter in Letter.all {
    attempt.give(letter, mark(trainee, attempt.round.question(letter)))
  }

  rank_by(edit attempt, arrival => counted(trainee, arrival))
  progress.record(attempt, seed + progress.rounds_played)
  attempt
}

test "a careful trainee gets full marks, and is cleared of every habit within a set" (seed: u16) {
  var progress = Progress {}
  for _ in 0..rounds_per_set {
    expect progress.aim() is not :challenge(_) and not progress.is_set_over()
    _ = play(edit progress, :careful, seed)
  }

  expect progress.is_set_over()
  expect progress.scores.all(it => it.right_marks == 4 and it.is_ranked_right)
  expect progress.coach == Coach { midpoint: :clear, obstacles: :clear, half_journey: :clear }

  _ = play(edit progress, :careful, seed)
  expect progress.scores.size == 1
}

const shortcuts: List<(Trainee, Habit)> = [
  (:halfway, :midpoint), (:surface_middle, :midpoint), (:sees_through, :obstacles),
  (:outward_only, :half_journey), (:back_only, :half_journey),
]

test "a habit is noticed within four rounds, costs her in each challenge, and can be overcome" (
  seed: u16,
  which: u8,
) {
  (trainee, habit) = shortcuts[which % 5]
  var progress = Progress {}
  for _ in 0..4 { _ = play(edit progress, trainee, seed) }

  for _ in 0..2 {
    expect progress.aim() == :challenge(habit)
    attempt = play(edit progress, trainee, seed)
    expect attempt.right_marks() < 4 or not attempt.is_ranked_right()
  }

  for _ in 0..2 {
    expect progress.aim() == :challenge(habit)
    _ = play(edit progress, :careful, seed)
  }

  expect progress.coach.standing(habit) == :overcome
  expect Habit.all.all(
    other => other == habit or progress.coach.standing(other) is :clear | :untested
  )
}

test "picking the midpoint of every surface, blocked or not, is noticed within four rounds" {
  var progress = Progress {}
  for turn in 0..4 {
    var attempt = Attempt(progress.next_round())
    for letter in Letter.all {
      attempt.give(letter, :spot(habits.midpoints(attempt.round.question(letter))[0]))
    }

    rank_by(edit attempt, arrival => arrival.journey.full())
    progress.record(attempt, 21 + turn)
  }

  expect progress.coach.midpoint == :noticed
}

// She takes one trainee's way with the surfaces that have a path, another's with those that
// haven't, and a third's with the order.
data Blend { heard: Trainee, silent: Trainee, order: Trainee }

fn after_a_set(blend: Blend, seed: Int) -> Coach {
  var progress = Progress {}
  for turn in 0..rounds_per_set {
    var attempt = Attempt(progress.next_round())
    for letter in Letter.all {
      question = attempt.round.question(letter)
      attempt.give(
        letter,
        mark(if question.is_heard() { blend.heard } else { blend.silent }, question),
      )
    }

    rank_by(edit attempt, arrival => counted(blend.order, arrival))
    progress.record(attempt, seed + turn)
  }

  progress.coach
}

test "counting half the journey is noticed within a set in someone who also ignores obstacles" {
  coach = after_a_set(Blend { heard: :careful, silent: :sees_through, order: :back_only }, 1)
  expect coach.obstacles == :noticed and coach.half_journey == :noticed
}

test "whichever habits she has together, just those are noticed within a set" {
  set_time_limit(120s)
  blend = Blend {
    heard: each(Trainee.careful, :halfway, :surface_middle),
    silent: each(Trainee.careful, :sees_through),
    order: each(Trainee.careful, :outward_only, :back_only),
  }

  for seed in 0..100 by 10 {
    coach = after_a_set(blend, seed)
    expect [coach.midpoint, coach.obstacles, coach.half_journey]
      == [blend.heard, blend.silent, blend.order].map(it => if it == :careful {
        Standing.clear
      } else {
        :noticed
      })
  }
}

// Which midpoint she picks on each surface, and what she does about everything else.
data Whims { midpoints: [Bool; 4], marks_silent: Bool, ranks_as: Trainee }

test "always picking a midpoint is noticed and challenged, whatever else she does" (
  seed: u16,
  rounds: [Whims; 7],
) {
  var progress = Progress {}, was_challenged = false
  for turn, whims in rounds {
    was_challenged = was_challenged or progress.aim() == :challenge(:midpoint)
    var attempt = Attempt(progress.next_round())
    for letter in Letter.all {
      question = attempt.round.question(letter)
      spot = habits.midpoints(question)[if whims.midpoints[Int(letter)] { 1 } else { 0 }]
      attempt.give(
        letter,
        if question.is_heard() or whims.marks_silent { :spot(spot) } else { :no_path },
      )
    }

    rank_by(edit attempt, arrival => counted(whims.ranks_as, arrival))
    progress.record(attempt, seed + turn)
    expect turn < 3 or progress.coach.midpoint == :noticed
  }

  expect was_challenged
}

// She plays as `trainee` does, but each mark strays by up to `stray` decimetres, and she misjudges
// each length by up to as much. She can't mark past the end of a surface.
fn play_unsteadily(
  edit progress: Progress,
  trainee: Trainee,
  stray: Int,
  edit rng: Rng,
) -> Attempt {
  var attempt = Attempt(progress.next_round())
  for letter in Letter.all {
    question = attempt.round.question(letter)
    attempt.give(letter, match mark(trainee, question) {
      :spot(aim) =>
        :spot((aim + strayed(stray, edit rng)).clamp(0, last_spot(question.surface.edge)))
      :no_path => :no_path
    })
  }

  var errors = List<Int>()
  for _ in Letter.all { errors.push(strayed(stray, edit rng) * 100_000) }

  rank_by(edit attempt, arrival => counted(trainee, arrival) + errors[Int(arrival.letter)])
  progress.record(attempt, rng.below(1_000_000))
  attempt
}

fn strayed(stray: Int, edit rng: Rng) -> Int { rng.below(2 * stray + 1) - stray }

// The round in which her habit is first noticed, if that's within a set. No other may be suspected.
fn round_of_noticing(trainee: Trainee, habit: Habit, stray: Int, seed: Int) -> Int? {
  var progress = Progress {}, rng = random.new(seed)
  for number in 1..=rounds_per_set {
    _ = play_unsteadily(edit progress, trainee, stray, edit rng)
    expect Habit.all.all(it => it == habit or progress.coach.standing(it) is :clear | :untested)
    if progress.coach.standing(habit) == :noticed { return number }
  }

  none
}

// An unlucky run of strays can hide any habit, so this is about a hundred trainees and not each
// one.
test "a habit is still noticed in trainees whose aim is off by up to half a metre" {
  set_time_limit(120s)
  (trainee, habit) = shortcuts[each(0..5)]
  rounds = List.filled_by(100, seed => round_of_noticing(trainee, habit, 5, seed))
  expect rounds.all(it => it is not none)
  expect rounds.count(it => it is some(number) and number <= 4) >= 95
}

test "a careful trainee whose aim is off by up to 80 cm gets full marks, and no blame" (seed: u16) {
  var progress = Progress {}, rng = random.new(seed)
  for _ in 0..rounds_per_set {
    attempt = play_unsteadily(edit progress, :careful, 8, edit rng)
    expect Habit.all.all(habit => habits.sign_of(attempt, habit) != some(:shown))
  }

  expect progress.scores.all(it => it.right_marks == 4 and it.is_ranked_right)
  expect progress.coach == Coach { midpoint: :clear, obstacles: :clear, half_journey: :clear }
}
