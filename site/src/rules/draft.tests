import ./place_helpers { on_floor }
import ./round { opening }

fn marked_on_floor(spot: Int) -> Draft {
  var attempt = Attempt(opening())
  attempt.give(:d, :spot(spot))
  Draft(attempt, false)
}

test "a draft is only taken up in the round that it's about" {
  (draft, round) = (marked_on_floor(150), opening())
  surfaces = round.questions.map(it => it.surface)
  moved = Seating { ..round.seating, listener: on_floor(235) }
  expect draft.resume(round) is some(attempt) and attempt.answer(:d) == some(:spot(150))
  expect draft.resume(Round(moved, surfaces)) is none
  expect draft.resume(Round(round.seating, surfaces.reversed())) is none
}

test "a draft is dropped if a mark is off its surface" {
  // The floor is 32.2 m long.
  expect [-1, 0, 322, 323].map(it => marked_on_floor(it).resume(opening()) is not none)
    == [false, true, true, false]
}

test "a draft can't be read if its marks are checked and one is missing" {
  saved = json.encode(marked_on_floor(150))
  expect json.try_decode<Draft>(saved) == marked_on_floor(150)
  expect json.try_decode<Draft>(saved.replace("false", "true")) is none
}
