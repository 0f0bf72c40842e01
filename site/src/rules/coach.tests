fn history(signs: [Sign]) -> List<Standing> {
  var coach = Coach {}, standings = List<Standing>()
  for sign in signs {
    coach.observe(:obstacles, sign)
    standings.push(coach.obstacles)
  }

  standings
}

expect history([:shown, :avoided, :shown]) == [:suspected, :clear, :suspected]

expect history([:shown, :shown, :avoided, :shown, :avoided, :avoided, :avoided])
  == [:suspected, :noticed, :improving, :noticed, :improving, :overcome, :overcome]

test "noticed habits take turns, and come before a suspected one" {
  coach = Coach { midpoint: :noticed, obstacles: :suspected, half_journey: :improving }
  expect [coach.aim(4), coach.aim(5)] == [:challenge(:midpoint), :challenge(:half_journey)]
  expect Coach { obstacles: :suspected }.aim(1) == :probe(:obstacles)
}
