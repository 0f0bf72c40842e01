// Lets her zoom in on the drill's picture, but not by tapping it while she's marking.
import extra/zoomable { Zoom, Zoomable }
import ./session

// `was_dragged` is whether her latest press moved the picture. The browser may still report a
// short drag as a click.
pub view Viewer(children: view(), edit was_dragged: Bool) {
  var zoom = Zoom.new()
  var at_press = Zoom.new()

  // Zoomable zooms as a second tap lifts, and can't be told not to. So the zoom is held just before
  // it hears of a lift, and put back just after, before anything is drawn or marked.
  var held: Zoom? = none

  // Whatever she had zoomed in on, there's now something else to see.
  task show_all {
    restart on session.step, session.selected

    @zoom = Zoom.new()
  }

  <Zoomable
    class.has-bar={not session.mirrored.is_empty()}
    label="The hall"
    most={4.0}
    zoom={edit @zoom}
    on.pointerup={
      if @held.take() is some(kept) { @zoom = kept }
      @was_dragged = @zoom != @at_press
    }
  >
    // With an on.pointermove, this follows the pointer, and so is the first to hear a tap lift.
    <div
      on.pointerdown={@at_press = @zoom}
      on.pointermove={}
      on.pointerup={if session.step == :marking { @held = @zoom }}
    >
      children()
    </div>
  </Zoomable>
}
