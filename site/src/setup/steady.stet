// Keeps the page still as a person moves, or a surface is chosen. Either changes the caption or the
// tables, and a browser would scroll to follow a row, or because the page had got shorter. Call
// these from the handler that makes the change, before that's drawn.
import page
import ../drawing

// The least heights of the tab and of its caption, in pixels.
var least_height = 0.0
var least_caption = 0.0

// Keeps the tab long enough to stay scrolled to where it is.
pub action hold_page() {
  restart if running

  if page.rect(".workbench") is some(bench) {
    @least_height = min(bench.height, F64(Window.size().1) - bench.y)
  }

  // The change is laid out between these two frames.
  for _ in 0..2 { _ = await Window.next_frame() }
}

// Keeps the caption from getting shorter, which on a phone would pull a slider from under her
// finger.
pub fn hold_caption() {
  if drawing.caption_box() is some(caption) { @least_caption = caption.height }
}

pub fn release_caption() { @least_caption = 0.0 }

pub view Workbench(children: view()) {
  // The heights are only good for the tab and the window that they were measured in.
  task release {
    loop {
      (@least_height, @least_caption) = (0.0, 0.0)
      await Window.wait_for(["resize"])
    }
  }

  <div
    class="workbench"
    class.is-held={hold_page.running}
    style.min-height="{@least_height}px"
    style.--least-caption="{@least_caption}px"
  >
    children()
  </div>
}
