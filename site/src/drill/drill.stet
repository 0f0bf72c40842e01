// The drill: the hall on one side, and the step that she's on beside it.
import ../drawing { Drawing }
import ../explanation/showing { InCaption }
import ../picture/frame
import ../picture/mirror { image_of }
import ../picture/people { People }
import ../picture/stage { Stage }
import ../playback/pulse { Controls }
import ../rules/progress { rounds_per_set }
import ../rules/timing
import ../words
import ./coaching { Standings }
import ./explaining { ExplainingPanel, MirrorCaption, Mirrors, Pulses }
import ./marking { MarkingOverlay, MarkingPanel }
import ./ordering { OrderingPanel }
import ./session
import ./summary { EchoMap, SummaryPanel }
import ./verdicts { TruePaths }
import ./viewer { Viewer }

pub view Drill() {
  <div class="workbench">
    <Drawing>
      view picture() {
        if session.step == :summary { <EchoMap/> } else { <Picture/> }
      }
      if session.step == :explaining {
        <Controls paths={session.attempt.round.arrivals().map(it => it.path)}/>
      }
      <InCaption aria-live="polite"><CaptionText/></InCaption>
    </Drawing>
    <div class="side">
      <section class="panel">
        if session.step != :summary { <Whereabouts/> }
        match session.step {
          :marking => <MarkingPanel/>
          :ordering => <OrderingPanel/>
          :explaining => <ExplainingPanel/>
          :summary => <SummaryPanel/>
        }
      </section>
      <Standings/>
    </div>
  </div>
}

const step_names: List<(session.Step, Text)> = [
  (:marking, "Mark"), (:ordering, "Rank"), (:explaining, "See why"),
]

view Whereabouts() {
  <header class="whereabouts">
    <b>"Round {session.start.scores.size + 1} of {rounds_per_set}"</b>
    <ol>
      for (step, name) in step_names key step {
        <li aria-current={if step == session.step { some("step") } else { none }}>
          {name}
        </li>
      }
    </ol>
  </header>
}

view Picture() {
  var was_dragged = false
  live round = session.attempt.round
  live images = session.mirrored.map(letter => image_of(@round.question(letter)))

  <Viewer was_dragged={edit @was_dragged}>
    <Stage
      frame={frame.around(@images)}
      label={words.hall_with(@round.seating)}
      on.tap={if not @was_dragged { session.tap(value) }}
      on.point={session.point_at(value.place)}
    >
      <Mirrors/>
      if session.step == :marking { <MarkingOverlay/> } else { <TruePaths/> }
      <People people={@round.seating}/>
      if session.step == :explaining { <Pulses/> }
    </Stage>
  </Viewer>
}

view CaptionText() {
  match session.step {
    :marking => {
      "Sound leaves a surface at the same angle as it arrives. Your mark gets a dashed line, "
      "square to the surface. At the right spot, that line halves the angle between the speaker "
      "and the listener."
    }
    :ordering => {
      "The rings are your marks. All sound travels at one speed, so the shortest path arrives "
      "first. Count the way out to the surface and the way back from it."
    }
    :explaining => <MirrorCaption/>
    :summary => {
      "This is where the echoes came from. Each number counts the rounds of this set in which "
      "you were asked about that surface and it sent the voice back {timing.echo_ms} ms late or "
      "more."
    }
  }
}
