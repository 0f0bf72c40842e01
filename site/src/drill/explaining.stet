// The last step of a round, which gives the delays and explains the paths.
import ../explanation/showing { UnderRows }
import ../explanation/wording
import ../picture/mirror { MirroredHall, MirroredSpeaker }
import ../playback/pulse { Pulse }
import ../rules/round { Letter }
import ../rules/timing { Journey }
import ../words
import ./advance { Advance }
import ./coaching { Remarks }
import ./reasons
import ./session

pub view Mirrors() {
  for letter in session.mirrored {
    question = session.attempt.round.question(letter)
    <g class="mirror tone-{letter.name}">
      if session.selected == letter { <MirroredHall question={question}/> }
      <MirroredSpeaker question={question} label="Mirrored in {letter.label}"/>
    </g>
  }
}

pub view Pulses() {
  for arrival in session.attempt.round.arrivals() {
    <g class="tone-{arrival.letter.name}">
      <Pulse path={arrival.path} has_twin={session.mirrored.has(arrival.letter)}/>
    </g>
  }
}

pub view MirrorCaption() {
  if session.selected is some(letter) {
    <b class="subject tone-{letter.name}">"{letter.label}. "</b>
    {wording.of_mirror(session.attempt.round.question(letter))}
  } else {
    "Each surface has its own mirrored speaker, as far behind it as the real one is in front. "
    "The further that copy is from the listener, the later its sound arrives. The dotted lines "
    "are lines of sight, and not paths of sound."
  }
}

pub view ExplainingPanel() {
  live attempt = session.attempt
  live arrivals = @attempt.round.earliest_first()
  live longest = @arrivals.map(it => it.journey.full()).max() else 1

  <h2 id="step" tabindex="-1">
    if @attempt.is_ranked_right() { "That's the right order" } else { "Not quite that order" }
  </h2>
  <p class="finding">
    "{reasons.on_order(@attempt.order)} {reasons.on_echoes(@attempt.round.arrivals())}"
  </p>
  <ol class="cards">
    for arrival in @arrivals {
      journey = arrival.journey
      lengths = words.lengths(journey)
      <Choice letter={arrival.letter} detail="{lengths.outward} out + {lengths.back} back">
        <span class="delay">
          if journey.is_echo() { <span class="echo-badge">"Echo"</span> }
          <b>"{journey.delay_ms} ms"</b>
        </span>
        <Bar journey={journey} longest={@longest}/>
      </Choice>
    }
    for letter in @attempt.round.silent() {
      <Choice
        letter={letter}
        detail={
          if @attempt.round.question(letter).is_blocked() {
            "Blocked"
          } else {
            "The bounce would be past its end"
          }
        }
      >
        <span class="delay muted">"No path"</span>
      </Choice>
    }
  </ol>
  <UnderRows purpose={:repeats}><MirrorCaption/></UnderRows>
  <p class="hint">
    "Choose a row to see its mirror, and again to see all four. The white tick is the direct "
    "sound. Echoes begin at the red one, {timing.echo_ms} ms later."
  </p>
  <Remarks/>
  <Advance
    label={if session.progress.is_set_over() { "See how the set went" } else { "Next round" }}
    on.press={session.next_round()}
  />
}

fn choose(letter: Letter) {
  session.toggle_mirror(letter)
  showing.bring_into_view(clear_of: advance.id)
}

view Choice(letter: Letter, detail: Str, children: view()) {
  <li>
    <button
      class="plain surface-card tone-{letter.name}"
      aria-pressed={session.selected == letter}
      on.click={choose(letter)}
    >
      <span class="letter">{letter.label}</span>
      <span class="title">
        {session.attempt.round.question(letter).surface.name} <small>{detail}</small>
      </span>
      children()
    </button>
  </li>
}

// The two halves of a journey, end to end, against the direct distance.
view Bar(journey: Journey, longest: Int) {
  fn percent(micrometres: Int) -> F64 { (100.0 * F64(micrometres) / F64(longest)).round_to(1) }

  <span class="bar" aria-hidden="true">
    <span class="outward" style.width="{percent(journey.outward)}%"></span>
    <span class="back" style.width="{percent(journey.back)}%"></span>
    <span class="tick direct" style.left="{percent(journey.direct)}%"></span>
    <span
      class="tick late"
      style.left="{percent(journey.direct + timing.echo_ms * timing.micrometres_per_ms)}%"
    ></span>
  </span>
}
