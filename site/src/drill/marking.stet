// The first step of a round, in which she says where sound bounces off each surface.
import ../picture/marks { Highlight, Mark, Normal, Tag }
import ../rules/geometry { Edge }
import ../rules/question { last_spot }
import ../rules/round { Letter }
import ../slider { Slider }
import ../words
import ./advance { Advance }
import ./coaching { Challenge }
import ./session

pub view MarkingOverlay() {
  for letter in Letter.all {
    edge = session.attempt.round.question(letter).surface.edge
    answer = session.attempt.answer(letter)
    <g class="tone-{letter.name}">
      if session.guide is some(guide) and guide.letter == letter {
        <Normal edge={edge} spot={guide.spot}/>
      }
      <Highlight edge={edge}/>
      <Tag edge={edge} letter={letter.label} is_ruled_out={answer is some(:no_path)}/>
      if answer is some(:spot(spot)) { <Mark edge={edge} spot={spot}/> }
    </g>
  }
}

pub view MarkingPanel() {
  live unanswered = session.attempt.unanswered().map(letter => Text(letter.label))

  <h2 id="step" tabindex="-1">"Where does it bounce?"</h2>
  <p>
    "Tap the spot on each lettered surface that sends the voice to the listener. If no sound "
    "gets there that way, choose "
    <b>"No path"</b> "."
  </p>
  <Challenge/>
  <ul class="cards">
    for letter in Letter.all { <SurfaceCard letter={letter}/> }
  </ul>
  <p class="hint marking-hint" role="status">
    if session.has_missed {
      "That wasn't near a lettered surface. Tap on one of the coloured lines."
    } else if @unanswered.is_empty() {
      "You can still move any mark."
    } else {
      "Still to answer: {words.listed(@unanswered)}."
    }
  </p>
  <Advance
    label="Check my marks"
    disabled={not @unanswered.is_empty()}
    on.press={session.check_marks()}
  />
}

view SurfaceCard(letter: Letter) {
  live surface = session.attempt.round.question(letter).surface
  live answer = session.attempt.answer(letter)
  live slider = if @answer is some(:spot(spot)) { as_seen(@surface.edge, spot) } else { 0 }
  live status = match @answer {
    some(:spot(_)) =>
      "{words.metres(@slider)} from its {if @surface.edge.dx() == 0 { "foot" } else { "left end" }}"
    some(:no_path) => "Ruled out"
    none => "Not marked"
  }

  <li class="surface-card tone-{letter.name}" class.unmarked={@answer is not some(:spot(_))}>
    <span class="letter">{letter.label}</span>
    <div class="title">{@surface.name} <small>{@status}</small></div>
    <button
      class="small"
      aria-label="No path for {letter.label}"
      aria-pressed={@answer is some(:no_path)}
      on.click={session.toggle_no_path(letter)}
    >
      "No path"
    </button>
    <Slider
      class="spot"
      aria-label="Mark on {letter.label}"
      aria-valuetext={@status}
      max={last_spot(@surface.edge)}
      position={@slider}
      on.slide={session.mark(letter, as_seen(@surface.edge, value))}
    />
  </li>
}

// A slider runs from left to right or from the bottom up, whichever way its surface does. This
// converts in both directions.
pub fn as_seen(edge: Edge, spot: Int) -> Int {
  if (edge.dx(), edge.dy()) < (0, 0) { last_spot(edge) - spot } else { spot }
}
