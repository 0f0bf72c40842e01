// Lets her zoom in on the drill's picture, but not by tapping it while she's marking.
import extra/zoomable { Zoom, Zoomable }
import ./session

pub view Viewer(children: view()) {
  var zoom = Zoom.new()

  // Zoomable zooms as a second tap lifts, and can't be told not to. So the zoom is held just before
  // it hears of a lift, and put back just after, before anything is drawn or marked.
  var held: Zoom? = none

  // Whatever she had zoomed in on, there's now something else to see.
  task show_all {
    restart on session.step, session.selected

    @zoom = Zoom.new()
  }

  <Zoomable
    class.has-bar={not session.mirrored.is_empty()}
    label="The hall"
    most={4.0}
    zoom={edit @zoom}
    on.pointerup={if @held.take() is some(kept) { @zoom = kept }}
  >
    // With the two empty handlers, this follows the pointer, and so is the first to hear it lift.
    <div
      on.pointerdown={}
      on.pointermove={}
      on.pointerup={if session.step == :marking { @held = @zoom }}
    >
      children()
    </div>
  </Zoomable>
}
