import test_tabs { BrowserTab, css }
import ./helpers { mark_opening, open_for, rank, scroll_until, scrolled }
import ./treat/steps { budget }

with test_tabs

// Puts a finger down `share` of the way along a slider, and moves it through these offsets from
// there, in pixels. Returns whether the page scrolled.
fn touch(tab: BrowserTab, slider: Str, share: F64, offsets: [(F64, F64)]) -> Bool {
  scroll_until(tab, slider, 480.0)
  (box, before) = (tab.bounding_box(slider), scrolled(tab))
  (x, y) = (box.width * share, box.height / 2.0)
  tab.finger_down(slider, x, y)
  for (dx, dy) in offsets {
    tab.finger_move(slider, x + dx, y + dy + scrolled(tab) - before)
  }

  tab.finger_up()
  scrolled(tab) != before
}

const up: List<(F64, F64)> = [(0.0, -60.0)]
const down: List<(F64, F64)> = [(0.0, 60.0)]

test "swipes that start on the drill's sliders leave a right answer right" {
  set_time_limit(120s)
  tab = open_for(:finger, 360, 700)
  expect touch(tab, "Mark on A", 0.5, up) and tab.texts(css(".tone-a small")) == ["Not marked"]
  mark_opening(tab)
  expect touch(tab, "Mark on C", 0.5, up) and touch(tab, "Mark on A", 0.95, down)
  for _ in 0..2 {
    expect tab.texts(css(".tone-a small, .tone-c small"))
      == ["4.0 m from its left end", "Ruled out"]
    tab.reload()
  }

  tab.click("Check my marks")
  expect tab.is_visible("4 of 4")
  rank(tab, "DAB")
  tab.click("Check my order")
  expect tab.count(css(".standings dd")) == 3 and not tab.has_text(css(".standings"), "Seen once")
}

fn expect_first_plan(tab: BrowserTab) {
  expect tab.is_visible("Speaker on the minbar, 1.0 m from the qibla wall")
  expect tab.is_visible("Listener on the floor, 21.5 m from the qibla wall")
  expect budget(tab) == "Budget 12 m, with 0.0 m used"
}

test "swipes that start on the plan's sliders leave it alone, but a drag or a tap sets one" {
  set_time_limit(120s)
  tab = open_for(:finger, 360, 700)
  tab.click("Treat the hall")
  tab.click("Show the best plan")
  for slider in ["Speaker", "Listener", "Budget"] {
    expect touch(tab, slider, 0.8, up) and touch(tab, slider, 0.8, down)
  }

  expect_first_plan(tab)
  expect tab.texts(css(".comparison tbody tr")) == ["Best 11.7 m 74 16 0", "Yours 0.0 m 31 59 0"]
  tab.reload()
  tab.click("Treat the hall")
  expect_first_plan(tab)

  expect not touch(tab, "Budget", 0.25, [(230.0, 0.0)])
  expect budget(tab) == "Budget 50 m, with 0.0 m used"
  expect not touch(tab, "Budget", 0.01, [])
  expect budget(tab) == "Budget 0 m, with 0.0 m used"
}
