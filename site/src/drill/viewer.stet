// Lets her zoom in on the drill's picture, but not by tapping it while she's marking.
import extra/zoomable { Zoom, Zoomable }
import ./session

// The zoom as a press on the picture began, and as it was after the latest event since.
data Press { first: Zoom, latest: Zoom }

// `was_dragged` is whether her last press moved the picture. The browser may still report a short
// drag as a click.
pub view Viewer(children: view(), edit was_dragged: Bool) {
  var zoom = Zoom.new()
  var press: Press? = none

  // Whatever she had zoomed in on, there's now something else to see.
  task show_all {
    restart on session.step, session.selected

    @zoom = Zoom.new()
  }

  fn keep_up() {
    if edit @press is some(press) { press.latest = @zoom }
  }

  // Zoomable zooms as a second tap lifts, and can't be told not to. These handlers run just after
  // its own, so that's undone before anything is drawn or marked.
  fn lift() {
    ended = @press.take() else return
    if session.step == :marking { @zoom = ended.latest }
    @was_dragged = ended.latest != ended.first
  }

  <Zoomable
    class.has-bar={not session.mirrored.is_empty()}
    label="The hall"
    most={4.0}
    zoom={edit @zoom}
    on.pointermove={keep_up()}
    on.keyup={keep_up()}
    on.wheel={keep_up()}
    on.pointerup={lift()}
    on.pointercancel={@press = none}
  >
    <div on.pointerdown={@press = Press { first: @zoom, latest: @zoom }}>children()</div>
  </Zoomable>
}
