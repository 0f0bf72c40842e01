// Treating the hall: who hears an echo, and what lining would cure it.
import ../drawing { Caption, Drawing }
import ../picture/frame
import ../picture/marks { Highlight }
import ../picture/people { People }
import ../picture/rays { Ray, tone }
import ../rules/timing { Journey }
import ../setup/dragging { DraggableHall }
import ../setup/place_slider { PlaceSlider }
import ../setup/saved_plan
import ../setup/scene { Person }
import ../setup/steady { Workbench }
import ./budgeting { Budgeting }
import ./seats { Counts, Seats }
import ./sources { Sources }
import ./suggestion { Suggestion }
import ./treatment

pub view Treat() {
  <Workbench>
    <Drawing>
      view picture() { <div class="has-counts"><Picture/><Counts/></div> }
      <Caption><CaptionText/></Caption>
    </Drawing>
    <section class="panel">
      <h2>"Who hears an echo?"</h2>
      for person in Person.all { <PlaceSlider person={person}/> }
      <Budgeting/>
      <Sources/>
      <Suggestion/>
    </section>
  </Workbench>
}

view Picture() {
  <DraggableHall frame={frame.whole_hall}>
    for path in scene.paths key path.surface.name {
      <g class="path {tone(Journey(path).is_echo())}">
        <Ray path={path}/>
      </g>
    }
    if treatment.chosen is some(source) {
      <g class="tone-mirror"><Highlight edge={source.surface.edge}/></g>
    }
    // The listener hides only her own mark. The rest go in front, or her knees would hide one.
    <Seats seats={treatment.congregation.seats.filter(it => it.place == scene.people.listener)}/>
    <g class="among-marks"><People people={scene.people}/></g>
    <Seats seats={treatment.congregation.seats.filter(it => it.place != scene.people.listener)}/>
  </DraggableHall>
}

view CaptionText() {
  live own_seat = treatment.congregation.seats.first_where(it => it.place == scene.people.listener)

  if @own_seat is some(seat) {
    <b class="own-place">
      match seat.hearing(saved_plan.lined) {
        :clear => "The listener's place is clear. "
        :echo => "The listener's place has an echo. "
        :cut_off => "The listener's place is cut off. "
      }
    </b>
  }
  if treatment.chosen is some(source) {
    <b>"{source.surface.name}. "</b>
    "In the bare hall, its echo reaches {source.echoes.with_noun("place")}"
    if source.echoes > 0 { ", underlined in gold." } else { "." }
  } else {
    "An echo is a reflection that's {timing.echo_ms} ms late or more. A place is cut off if the "
    "direct sound is blocked and no reflection arrives. Drag either person to move them."
  }
}
