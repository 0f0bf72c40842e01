// The open hall: every reflection for any two places, with no questions asked.
import ../drawing { Drawing }
import ../explanation/showing { InCaption, UnderRows }
import ../explanation/wording
import ../picture/marks { Highlight }
import ../picture/mirror { MirroredHall, MirroredSpeaker }
import ../picture/people { People }
import ../picture/rays { Ray, tone }
import ../playback/pulse { Controls, Pulse }
import ../rules/reflection
import ../rules/timing { Journey }
import ../setup/dragging { DraggableHall }
import ../setup/place_slider { PlaceSlider }
import ../setup/saved_plan
import ../setup/scene { Person }
import ../setup/steady { Workbench }
import ./choice
import ./listing { Listing }

pub view Explore() {
  live echoes = scene.paths.count(path => Journey(path).is_echo())
  live lined = saved_plan.lined.surfaces().size

  <Workbench>
    <Drawing>
      view picture() { <Picture/> }
      <Controls paths={scene.paths}/>
      <InCaption is_replaceable={choice.name is not none}><CaptionText/></InCaption>
    </Drawing>
    <section class="panel">
      <h2>"{scene.paths.size.with_noun("reflection")}, {@echoes.with_noun("echo", "echoes")}"</h2>
      for person in Person.all { <PlaceSlider person={person}/> }
      if not reflection.is_in_sight(scene.people.mouth(), scene.people.ear()) {
        <p class="hint">
          "The direct sound is blocked here. Delays are still measured against the straight distance."
        </p>
      }
      if @lined > 0 {
        <p class="hint lined-count">
          "{@lined.with_noun("surface is", "surfaces are")} lined. A lined surface reflects nothing."
        </p>
      }
      <Listing/>
      if choice.name is not none { <UnderRows purpose={:replaces}><CaptionText/></UnderRows> }
    </section>
  </Workbench>
}

view Picture() {
  <DraggableHall frame={choice.framing}>
    if choice.mirror is some(question) {
      <g class="tone-mirror">
        <MirroredHall question={question}/>
        <Highlight edge={question.surface.edge}/>
        <MirroredSpeaker question={question} label="Mirrored speaker"/>
      </g>
    }
    for path in scene.paths key path.surface.name {
      is_chosen = choice.name == path.surface.name
      <g
        class={tone(Journey(path).is_echo())}
        class.aside={choice.name is not none and not is_chosen and not choice.is_lined}
      >
        <Highlight edge={path.surface.edge}/>
        <Ray path={path}/>
        <Pulse path={path} has_twin={is_chosen}/>
      </g>
    }
    <People people={scene.people}/>
  </DraggableHall>
}

view CaptionText() {
  if choice.question is some(question) {
    <b>"{question.surface.name}. "</b>
    if choice.is_lined {
      "This surface is lined, so it reflects nothing and has no mirror. "
    } else {
      "{wording.of_mirror(question)} "
    }
    <button class="link" on.click={choice.choose(none)}>
      if choice.is_lined { "Dismiss" } else { "Hide the mirror" }
    </button>
  } else {
    "Drag the speaker or the listener. Red paths arrive {timing.echo_ms} ms late or more, and "
    "are heard as echoes. Blue ones come soon enough to strengthen the voice. Choose a surface "
    "in the table to see its mirror."
  }
}
