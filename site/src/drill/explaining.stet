// The last step of a round, which gives the delays and explains the paths.
import ./advance { Advance }
import ./reasons
import ./session

pub view ExplainingPanel() {
  live attempt = session.attempt

  <h2 id="step" tabindex="-1">
    if @attempt.is_ranked_right() { "That's the right order" } else { "Not quite that order" }
  </h2>
  <p class="finding">
    "{reasons.on_order(@attempt.order)} {reasons.on_echoes(@attempt.round.arrivals())}"
  </p>
  <Advance label="Next round" on.press={session.next_round()}/>
}
