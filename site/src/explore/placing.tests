import test_tabs { BrowserTab, css, wait }
import ../helpers { Tool, open_for, scrolled }

with test_tabs

const modes: List<Text> = ["Explore the hall", "Treat the hall"]

fn open_mode(mode: Str, tool: Tool, width: Int, height: Int) -> BrowserTab {
  tab = open_for(tool, width, height)
  tab.set_reduced_motion(true)
  tab.click(mode)
  tab
}

fn places(tab: BrowserTab) -> List<Text> {
  ["Speaker", "Listener"].map(person => {
    (tab.attribute(person, "aria-valuetext") else "").replace(" from the qibla wall", "")
  })
}

const first_places: List<Text> = ["on the minbar, 1.0 m", "on the floor, 21.5 m"]

// Moves a finger through these places in the hall. Returns how far the page scrolled down.
fn swipe(tab: BrowserTab, from: (Int, Int), through: [(Int, Int)]) -> F64 {
  tab.finger_down(css(".stage"), F64(from.0), F64(-from.1))
  start = scrolled(tab)
  for (x, y) in through { tab.finger_move(css(".stage"), F64(x), F64(-y)) }
  tab.finger_up()
  scrolled(tab) - start
}

test "a swipe on the empty air scrolls the page, and one on the listener drags her" {
  set_time_limit(120s)
  (width, height) = each((700, 360), (844, 390), (360, 700))
  tab = open_mode(modes[each(0, 1)], :finger, width, height)
  expect swipe(tab, (180, 190), [(180, 260)]) > 0.0
  expect swipe(tab, (180, 170), [(180, 120)]) < 0.0
  expect places(tab) == first_places

  tab.scroll_by(css(".stage"), 0.0, tab.bounding_box(css(".listener")).y - 250.0)
  wait(100ms)
  expect swipe(tab, (215, 8), [(215, 50), (165, 38)]) == 0.0
  expect places(tab) == [first_places[0], "on the platform, 16.5 m"]
}
