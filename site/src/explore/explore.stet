// The open hall: every reflection for any two places, with no questions asked.
import ../explanation
import ../picture/marks { Highlight }
import ../picture/mirror { MirroredHall, MirroredSpeaker }
import ../picture/people { People }
import ../picture/rays { Ray }
import ../playback/pulse { Controls, Pulse }
import ../rules/reflection
import ../rules/timing { Journey }
import ../treat/treatment
import ./listing { Listing }
import ./placing { DraggableHall, PlaceSlider }
import ./steady { Workbench }
import ./survey { Person }

pub view Explore() {
  live echoes = survey.paths.count(path => Journey(path).is_echo())
  live lined = treatment.lined.surfaces().size

  <Workbench>
    <figure class="drawing">
      <Picture/>
      <Controls paths={survey.paths}/>
      <figcaption class.has-moved={survey.chosen is not none}>
        <div id="caption"><Caption/></div>
      </figcaption>
    </figure>
    <section class="panel">
      <h2>"{survey.paths.size.with_noun("reflection")}, {@echoes.with_noun("echo", "echoes")}"</h2>
      for person in Person.all { <PlaceSlider person={person}/> }
      if not reflection.is_in_sight(survey.people.mouth(), survey.people.ear()) {
        <p class="hint">
          "The direct sound is blocked here. Delays are still measured against the straight distance."
        </p>
      }
      if @lined > 0 {
        <p class="hint lined-count">
          "{@lined.with_noun("surface is", "surfaces are")} lined. A lined surface reflects nothing."
        </p>
      }
      <Listing/>
      if survey.chosen is not none { <p class="explanation" id="explanation"><Caption/></p> }
    </section>
  </Workbench>
}

view Picture() {
  <DraggableHall frame={survey.framing}>
    if survey.mirror is some(question) {
      <g class="tone-mirror">
        <MirroredHall question={question}/>
        <Highlight edge={question.surface.edge}/>
        <MirroredSpeaker question={question} label="Mirrored speaker"/>
      </g>
    }
    for path in survey.paths key path.surface.name {
      is_chosen = survey.chosen == path.surface.name
      <g
        class={if Journey(path).is_echo() { "tone-echo" } else { "tone-early" }}
        class.aside={survey.chosen is not none and not is_chosen and not survey.is_chosen_lined}
      >
        <Highlight edge={path.surface.edge}/>
        <Ray path={path}/>
        <Pulse path={path} has_twin={is_chosen}/>
      </g>
    }
    <People people={survey.people}/>
  </DraggableHall>
}

view Caption() {
  if survey.question is some(question) {
    <b>"{question.surface.name}. "</b>
    if survey.is_chosen_lined {
      "This surface is lined, so it reflects nothing and has no mirror. "
    } else {
      "{explanation.of_mirror(question)} "
    }
    <button class="link" on.click={survey.choose(none)}>
      if survey.is_chosen_lined { "Dismiss" } else { "Hide the mirror" }
    </button>
  } else {
    "Drag the speaker or the listener. Red paths arrive {timing.echo_ms} ms late or more, and "
    "are heard as echoes. Blue ones come soon enough to strengthen the voice. Choose a surface "
    "in the table to see its mirror."
  }
}
