// It isn't planned, so the planner's claims don't cover it.
test "the opening round is fair, and has three reflections and an echo" {
  expect opening().questions.all(it => it.is_fair())
  expect delays(opening().arrivals()) == [33, 80, 1]
}
