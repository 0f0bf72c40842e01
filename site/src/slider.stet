// A slider that she can scroll the page from. The browser's own takes a value as soon as a finger
// lands, before it knows what the finger is going to do.
import browser

// A browser scrolls if a finger's first 15 px or so go more up or down than across. So one that has
// gone this much further across isn't scrolling.
const sideways_lead = 16.0

// A finger that may yet scroll, with where it landed and the value that's under it.
data Landing {
  pointer: Int,
  x: F64,
  y: F64,
  wanted: Int? = none,
  has_stopped_a_flick: Bool = false,
}

// While it's `free`, the slider follows a mouse, the keys, or a finger that's sliding along it.
type Touch = free | undecided(Landing) | scrolling

pub view Slider(position: Int, max: Int, on.slide: Int, ...input) {
  var touch = Touch.free

  fn press(event: PointerEvent) {
    landing = Landing { pointer: event.id, x: event.client_x, y: event.client_y }
    @touch = if event.touch or event.pen { :undecided(landing) } else { :free }
  }

  // This follows `press`, except for a finger that lands while another is scrolling. The browser
  // doesn't let a page cancel a touch that stops a flick.
  fn land(can_be_canceled: Bool) {
    @touch = match @touch {
      :undecided(it) => :undecided(Landing { ..it, has_stopped_a_flick: not can_be_canceled })
      else => :scrolling
    }
  }

  fn hear(wanted: Int) {
    match @touch {
      :free => on.slide(wanted)
      :undecided(it) => @touch = :undecided(Landing { ..it, wanted })
      :scrolling => {}
    }
  }

  fn follow(event: PointerEvent) {
    :undecided(landing) = @touch else return
    lead = (event.client_x - landing.x).abs() - (event.client_y - landing.y).abs()
    if event.id == landing.pointer and lead > sideways_lead { accept(landing) }
  }

  fn lift(pointer: Int) {
    :undecided(landing) = @touch else return
    if pointer == landing.pointer and not landing.has_stopped_a_flick { accept(landing) }
  }

  fn accept(landing: Landing) {
    @touch = :free
    if landing.wanted is some(wanted) { on.slide(wanted) }
  }

  <input
    type="range"
    min="0"
    max={max}
    value={position}
    on.pointerdown={press(event)}
    on.touchstart={land(browser.event_of(event.handle)?.cancelable == true)}
    on.input={hear(value)}
    on.pointermove={follow(event)}
    on.pointerup={lift(event.id)}
    on.pointercancel={@touch = :scrolling}
    on.touchend={@touch = :free}
    on.touchcancel={@touch = :free}
    on.keydown={@touch = :free}
    ...
  />
}
