import random
import test_tabs { BrowserTab, css }
import ./helpers { mark_opening, open_page, rank, scroll_until, scrolled }
import ./treat/treat_helpers { budget }

with test_tabs

// Puts a finger down `share` of the way along a slider, and moves it through these offsets from
// there, in pixels. Returns whether the page scrolled.
fn touch(tab: BrowserTab, slider: Str, share: F64, offsets: [(F64, F64)]) -> Bool {
  scroll_until(tab, slider, 480.0)
  (box, before) = (tab.bounding_box(slider), scrolled(tab))
  (x, y) = (box.width * share, box.height / 2.0)
  tab.finger_down(slider, x, y)
  for (dx, dy) in offsets {
    tab.finger_move(slider, x + dx, y + dy + scrolled(tab) - before)
  }

  tab.finger_up()
  scrolled(tab) != before
}

const up: List<(F64, F64)> = [(0.0, -60.0)]
const down: List<(F64, F64)> = [(0.0, 60.0)]

test "swipes that start on the drill's sliders leave a right answer right" {
  set_time_limit(120s)
  tab = open_page("Drill", tool: :finger, window: (360, 700))
  expect touch(tab, "Mark on A", 0.5, up) and tab.texts(css(".tone-a small")) == ["Not marked"]
  mark_opening(tab)
  expect touch(tab, "Mark on C", 0.5, up) and touch(tab, "Mark on A", 0.95, down)
  for _ in 0..2 {
    expect tab.texts(css(".tone-a small, .tone-c small"))
      == ["4.0 m from its left end", "Ruled out"]
    tab.reload()
  }

  tab.click("Check my marks")
  expect tab.is_visible("4 of 4")
  rank(tab, "DAB")
  tab.click("Check my order")
  expect tab.count(css(".standings dd")) == 3 and not tab.has_text(css(".standings"), "Seen once")
}

fn expect_first_plan(tab: BrowserTab) {
  expect tab.is_visible("Speaker on the minbar, 1.0 m from the qibla wall")
  expect tab.is_visible("Listener on the floor, 21.5 m from the qibla wall")
  expect budget(tab) == "Budget 12 m, with 0.0 m used"
}

test "swipes that start on the plan's sliders leave it alone, but a drag or a tap sets one" {
  set_time_limit(120s)
  tab = open_page("Treat the hall", tool: :finger, window: (360, 700))
  tab.click("Show the best plan")
  for slider in ["Speaker", "Listener", "Budget"] {
    expect touch(tab, slider, 0.8, up) and touch(tab, slider, 0.8, down)
  }

  expect_first_plan(tab)
  expect tab.texts(css(".comparison tbody tr")) == ["Best 11.7 m 74 16 0", "Yours 0.0 m 31 59 0"]
  tab.reload()
  tab.click("Treat the hall")
  expect_first_plan(tab)

  expect not touch(tab, "Budget", 0.25, [(230.0, 0.0)])
  expect budget(tab) == "Budget 50 m, with 0.0 m used"
  expect not touch(tab, "Budget", 0.01, [])
  expect budget(tab) == "Budget 0 m, with 0.0 m used"
}

const sliders: List<(Text, List<Text>)> = [
  ("Drill", ["Mark on A", "Mark on B", "Mark on C", "Mark on D"]),
  ("Explore the hall", ["Speaker", "Listener"]),
  ("Treat the hall", ["Speaker", "Listener", "Budget"]),
]

// All that the page says, draws and has saved.
fn everything(tab: BrowserTab) -> List<Text?> {
  [some(tab.screen()), tab.stored(:local, "progress"), tab.stored(:local, "plan")]
}

// The first four set out up or down. The rest go across, diagonally, a few pixels, or nowhere.
const strokes: List<List<(F64, F64)>> = [
  [(0.0, -50.0)],
  [(25.0, 45.0)],
  [(12.0, 0.0), (12.0, 50.0)],
  [(0.0, -30.0), (-60.0, -30.0)],
  [(50.0, 0.0)],
  [(-45.0, 35.0)],
  [(30.0, 0.0), (30.0, -60.0)],
  [(-40.0, -40.0)],
  [(3.0, -5.0)],
  [],
]

test "a finger on any slider either scrolls and changes nothing, or sets it as a mouse would" {
  set_time_limit(180s)
  (mode, names) = sliders[each(0..sliders.size)]
  tab = open_page(mode, tool: :finger, window: (360, 700))
  expect tab.count(css("input[type=range]")) == names.size
  if mode == "Treat the hall" { tab.click("Show the best plan") }
  var rng = random.new(names.size)
  for at, offsets in strokes {
    for slider in names {
      (share, before) = (0.3 + 0.4 * rng.float(), everything(tab))
      if touch(tab, slider, share, offsets) {
        expect everything(tab) == before
        continue
      }

      expect at >= 4

      // The browser takes a slide of a few pixels for a tap where it began.
      (by_finger, box) = (tab.value(slider), tab.bounding_box(slider))
      slide = offsets.last()?.0 else 0.0
      tab.press_in(slider, "home")
      expect tab.value(slider) == "0"
      tab.point_at(slider, box.width * share + if slide.abs() > 5.0 { slide } else { 0.0 }, 9.0)
      tab.pointer_down()
      tab.pointer_up()
      expect tab.value(slider) == by_finger
    }
  }
}

test "a second finger that lands on a slider while the page is scrolling changes nothing" {
  tab = open_page("Drill", tool: :finger, window: (360, 700))
  scroll_until(tab, "Mark on A", 480.0)
  (start, before) = (scrolled(tab), everything(tab))
  tab.finger_down("Mark on A", 100.0, 9.0)
  tab.finger_move("Mark on A", 100.0, -40.0)
  tab.finger_down("Mark on B", 100.0, 9.0, finger: 2)
  tab.finger_up(finger: 2)
  tab.finger_up()
  expect scrolled(tab) > start and everything(tab) == before
}

test "the keys still work after a press that's canceled with no touch to end, as a pen's may be" {
  tab = open_page("Drill")
  tab.fire_event("Mark on A", "pointercancel")
  tab.press_in("Mark on A", "end")
  expect tab.texts(css(".tone-a small")) == ["4.4 m from its left end"]
}
