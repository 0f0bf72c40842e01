import ../picture/plane { at_exact }
import ../rules/planner
import ../rules/round { opening }

// The picture works in floats and the marking in whole numbers, so this ties the two together.
test "a tap on a bounce, where it's drawn, marks that surface at its true spot" (seed: u16) {
  round = planner.plan([], opening().seating, seed) else panic("there's no such round")
  for arrival in round.arrivals() {
    target = target_at(round, at_exact(arrival.path.bounce)) else panic("the tap missed")
    truth = round.question(arrival.letter).true_spot() else panic("an arrival has a true spot")

    // Floats may round a bounce that's exactly between two spots either way.
    expect target.letter == arrival.letter and (target.spot - truth).abs() <= 1
  }
}
