// The second step of a round, in which she ranks the true paths by when they arrive.
import extra/sortable { Sortable }
import ../rules/ranking
import ./advance { Advance }
import ./coaching { Challenge }
import ./reasons
import ./session
import ./verdicts { Judged }

pub view OrderingPanel() {
  live round = session.attempt.round

  <h2 id="step" tabindex="-1">"Which arrives first?"</h2>
  <p>
    "You got " <b>"{session.attempt.right_marks()} of 4"</b>
    " right, and the true paths are now drawn. Drag them into the order that they reach the listener."
  </p>
  if session.start.aim() == :challenge(:half_journey) { <Challenge/> }
  <div class="ordering">
    <p class="end-label">"First to arrive"</p>
    <Sortable
      class="cards"
      items={session.attempt.order}
      id={arrival => arrival.letter}
      name={arrival => Text(arrival.letter.label)}
      label="Reflections, earliest first"
      on.move={session.reorder(value)}
    >
      view row(arrival) {
        <div class="ranked tone-{arrival.letter.name}"><Judged letter={arrival.letter}/></div>
      }
    </Sortable>
    <p class="end-label">"Last to arrive"</p>
  </div>
  for letter in @round.silent() {
    <div class="surface-card silent tone-{letter.name}">
      <Judged letter={letter}/>
      <small class="why">{reasons.why_silent(@round.question(letter))}</small>
    </div>
  }
  <p class="hint">"Arrivals within {ranking.tie_ms} ms of each other can go in either order."</p>
  <Advance label="Check my order" on.press={session.check_order()}/>
}
