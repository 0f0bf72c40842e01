// The state of the drill, and each thing that the trainee can do to it.
import ../picture/plane { Vector }
import ../rules/round { Attempt, Letter, opening }
import ./tapping { Target }

pub var attempt = Attempt(opening())

// The mark that was last placed or moved, or the one that a click would make.
pub var guide: Target? = none
pub var has_missed = false

pub fn mark(letter: Letter, spot: Int) {
  @attempt.give(letter, :spot(spot))
  @guide = Target { letter, spot }
  @has_missed = false
}

pub fn tap(place: Vector) {
  if tapping.target_at(@attempt.round, place) is some(target) {
    mark(target.letter, target.spot)
  } else {
    @has_missed = true
  }
}

pub fn point_at(place: Vector?) {
  if place is some(here) and tapping.target_at(@attempt.round, here) is some(target) {
    @guide = target
  }
}

pub fn toggle_no_path(letter: Letter) {
  @attempt.give(letter, if @attempt.answer(letter) is some(:no_path) { none } else { :no_path })
  @guide = none
  @has_missed = false
}
