// The drill: the hall on one side, and the step that she's on beside it.
import extra/zoomable { Zoomable }
import ../picture/frame
import ../picture/people { People }
import ../picture/stage { Stage }
import ./explaining { ExplainingPanel }
import ./marking { MarkingOverlay, MarkingPanel }
import ./ordering { OrderingPanel }
import ./session
import ./verdicts { TruePaths }

pub view Drill() {
  live people = session.attempt.round.seating

  <div class="workbench">
    <figure class="drawing">
      <Zoomable label="The hall" most={4.0}>
        <Stage
          frame={frame.whole_hall}
          label="A section through the hall. The speaker is {@people.speaker.text()}. The listener is {@people.listener.text()}."
          on.tap={session.tap(value)}
          on.point={session.point_at(value)}
        >
          if session.step == :marking { <MarkingOverlay/> } else { <TruePaths/> }
          <People people={@people}/>
        </Stage>
      </Zoomable>
      <figcaption>
        "Sound leaves a surface at the angle that it arrived. The dashed line stands square to the surface: at the right spot, it splits the angle between the speaker and the listener."
      </figcaption>
    </figure>
    <section class="panel">
      match session.step {
        :marking => <MarkingPanel/>
        :ordering => <OrderingPanel/>
        :explaining => <ExplainingPanel/>
      }
    </section>
  </div>
}
