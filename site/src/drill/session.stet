// The state of the drill, and each thing that the trainee can do to it.
import storage
import extra/sortable
import ../picture/plane { Vector }
import ../rules/draft { Draft }
import ../rules/progress { Progress }
import ../rules/round { Attempt, Letter, Round }
import ./tapping { Target }

pub type Step = marking | ordering | explaining | summary

// Where she has got to in a round.
data Work { step: Step, attempt: Attempt }

fn saved_work(so_far: Progress, round: Round) -> Work {
  if so_far.draft is some(draft) and draft.resume(round) is some(resumed) {
    is_checked = draft.are_marks_checked
    return Work { step: if is_checked { :ordering } else { :marking }, attempt: resumed }
  }

  Work { step: if so_far.is_set_over() { :summary } else { :marking }, attempt: Attempt(round) }
}

// If another tab saves, the round here is out of date.
live saved = storage.slot("progress", Progress {}, on.outside_change: begin_round())
pub live progress = @saved.value

// Her progress as it was when this round began.
pub var start = @saved.value

var work = saved_work(@saved.value, @saved.value.next_round())
pub live step = @work.step
pub live attempt = @work.attempt

// The mark that was last placed or moved, or the one that a click would make.
pub var guide: Target? = none
pub var has_missed = false

// The surface whose mirror is being explained. With none, all of the mirrors are shown together.
pub var selected: Letter? = none
pub live mirrored = Letter.all.filter(it => @step == :explaining and (@selected else it) == it)

// The page tests check these after every event. The true paths are only shown once she has answered
// everything, and a round goes on her record once, when she hands in her order.
tested claim if @step is :ordering | :explaining { @attempt.unanswered().is_empty() }

tested claim @progress.rounds_played
  == @start.rounds_played + if @step == :explaining { 1 } else { 0 }

// Until then, a reload would bring back just what she has done.
tested claim if @step is :marking | :ordering { saved_work(@progress, @attempt.round) == @work }

pub fn mark(letter: Letter, spot: Int) {
  @work.attempt.give(letter, :spot(spot))
  @guide = Target { letter, spot }
  @has_missed = false
  save_draft()
}

pub fn tap(place: Vector) {
  if @step != :marking { return }
  if tapping.target_at(@attempt.round, place) is some(target) {
    mark(target.letter, target.spot)
  } else {
    @has_missed = true
  }
}

pub fn point_at(place: Vector) {
  if tapping.target_at(@attempt.round, place) is some(target) { @guide = target }
}

pub fn toggle_no_path(letter: Letter) {
  was_ruled_out = @attempt.answer(letter) is some(:no_path)
  @work.attempt.give(letter, if was_ruled_out { none } else { :no_path })
  @guide = none
  @has_missed = false
  save_draft()
}

pub fn check_marks() {
  if not @attempt.unanswered().is_empty() { return }
  go_to(:ordering)
  save_draft()
}

pub fn reorder(move: sortable.Move<Letter>) {
  @work.attempt.reorder(move)
  save_draft()
}

pub fn check_order() {
  if @step != :ordering { return }
  (finished, seed) = (@attempt, Random.below(1_000_000))
  if not save(it => it.record(finished, seed)) { return }
  @selected = @attempt.round.earliest_first().last()?.letter
  go_to(:explaining)
}

pub fn toggle_mirror(letter: Letter) {
  @selected = if @selected == letter { none } else { letter }
}

pub fn next_round() {
  @saved.read_again()
  begin_round()
  go_to(@step)
}

pub fn next_set() {
  _ = save(it => it.scores.clear())
  next_round()
}

pub fn forget() {
  @saved.set(Progress {})
  next_round()
}

// A tab that's asleep doesn't hear of other tabs' saves. What she does in it is then about a round
// that has gone, so the change isn't made, and the slot has the tab catch up.
fn save(make_change: pure fn(edit Progress)) -> Bool {
  known = @saved.value
  @saved.change(it => {
    if it != known { return false }
    make_change(edit it)
    true
  })
}

fn save_draft() {
  latest = Draft(@attempt, @step == :ordering)
  _ = save(it => it.draft = copy latest)
}

fn begin_round() {
  // Planning can take a noticeable time, so it isn't done again for each mark in another tab.
  is_same_round = Progress { ..@saved.value, draft: @start.draft } == @start
  @start = @saved.value
  @work = saved_work(@start, if is_same_round { @attempt.round } else { @start.next_round() })
  (@guide, @has_missed, @selected) = (none, false, none)
}

// The button that was pressed goes with its step, so the focus moves to the next one's heading.
fn go_to(next: Step) {
  @work.step = next
  Window.focus("step")
  Window.scroll_into_view("masthead")
}
