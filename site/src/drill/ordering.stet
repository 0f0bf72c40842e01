// The second step of a round, in which she ranks the true paths by when they arrive.
import extra/sortable
import ../rules/ranking
import ./advance { Advance }
import ./coaching { Challenge }
import ./reasons
import ./session
import ./verdicts { Judged }

pub view OrderingPanel() {
  live round = session.attempt.round
  live board = sortable.board(
    [session.attempt.order],
    arrival => arrival.letter,
    arrival => Text(arrival.letter.label),
    on.move: session.reorder(value),
  )

  // A lifted row goes back when it loses the focus, and a click on the button leaves no time to see
  // that. So the row is put down where it's shown, as the press begins.
  fn put_down() {
    if @board.planned is some(move) { session.reorder(move) }
  }

  <h2 id="step" tabindex="-1">"Which arrives first?"</h2>
  <p>
    "You got " <b>"{session.attempt.right_marks()} of 4"</b>
    " right, and the true paths are now drawn. Drag them into the order that they reach the listener."
  </p>
  if session.start.aim() == :challenge(:half_journey) { <Challenge/> }
  <div class="ordering">
    <p class="end-label">"First to arrive"</p>
    <sortable.Column class="cards" board={@board} index={0} label="Reflections, earliest first">
      view row(arrival) {
        <div class="ranked tone-{arrival.letter.name}"><Judged letter={arrival.letter}/></div>
      }
    </sortable.Column>
    <p class="end-label">"Last to arrive"</p>
  </div>
  for letter in @round.silent() {
    <div class="surface-card silent tone-{letter.name}">
      <Judged letter={letter}/>
      <small class="why">{reasons.why_silent(@round.question(letter))}</small>
    </div>
  }
  <p class="hint">"Arrivals within {ranking.tie_ms} ms of each other can go in either order."</p>
  <Advance label="Check my order" on.pointerdown={put_down()} on.press={session.check_order()}/>
}
