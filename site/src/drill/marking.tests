import random
import test_tabs { BrowserTab, css, open_tab, role, wait }
import ../helpers { Tool, in_hall, open_page, point_to, stroke, tap }
import ../picture/plane { Face }
import ../rules/hall

with test_tabs

test "a tap marks the nearest lettered surface, and a second tap moves the mark" {
  tab = open_tab("/")
  expect tab.is_visible("Still to answer: A, B, C and D.")
  tap(tab, 188, 6)
  expect tab.attribute(css(".tone-d .mark"), "transform") == some("translate(188,0)")
  expect tab.is_visible("15.0 m from its left end")
    and tab.is_visible("Still to answer: A, B and C.")
  tap(tab, 100, -4)
  expect tab.count(css(".mark")) == 1
  expect tab.attribute(css(".tone-d .mark"), "transform") == some("translate(100,0)")
}

test "a tap in mid-air marks nothing, and says why" {
  tab = open_tab("/")
  tap(tab, 180, 100)
  expect tab.count(css(".mark")) == 0
  expect tab.has_text(css(".hint"), "That wasn't near a lettered surface.")
}

test "a slider moves the mark from left to right, even on the ceiling" {
  tab = open_tab("/")
  tab.type("Mark on A", "44")
  expect tab.attribute(css(".tone-a .mark"), "transform") == some("translate(90,-155)")
  expect tab.is_visible("4.4 m from its left end")
}

test "on every surface, a slider goes to the right, or else straight up" {
  for surface in hall.surfaces {
    (edge, face) = (surface.edge, Face(surface.edge))
    (first, last) = (face.spot(as_seen(edge, 0)), face.spot(as_seen(edge, last_spot(edge))))
    expect last.x > first.x or (last.x == first.x and last.y < first.y)
  }
}

test "No path replaces a mark, and can be taken back" {
  tab = open_tab("/")
  tab.type("Mark on A", "10")
  tab.click("No path for A")
  expect tab.count(css(".mark")) == 0 and tab.count(css(".tone-a .ruled-out")) == 1
  tab.click("No path for A")
  expect tab.count(css(".ruled-out")) == 0 and tab.is_visible("Still to answer: A, B, C and D.")
}

test "a tap still lands on its place when the picture is zoomed in, and a drag marks nothing" {
  tab = open_tab("/")
  tab.click("Zoom in")
  wait(1s)
  point_to(tab, in_hall(180, 100))
  tab.pointer_down()
  point_to(tab, in_hall(180, 170))
  tab.pointer_up()
  wait(1s)
  expect tab.count(css(".mark")) == 0 and tab.is_visible("Still to answer: A, B, C and D.")
  zoomed = tab.bounding_box(css(".stage"))
  tap(tab, 188, 6)
  expect tab.attribute(css(".tone-d .mark"), "transform") == some("translate(188,0)")
  wait(1s)
  expect tab.bounding_box(css(".stage")) == zoomed
}

test "a mark gets a line that's square to its surface, and points into the hall" {
  tab = open_tab("/")
  tab.type("Mark on D", "62")
  expect tab.attribute(css(".normal"), "points") == some("100,0 100,-400")
}

fn zoom_in_on_the_floor(tab: BrowserTab, tool: Tool) {
  tab.click("Zoom in")
  wait(1s)
  stroke(tab, tool, [in_hall(180, 100), in_hall(180, 180)])
  wait(2s)
}

test "correcting a mark at once doesn't move the picture" {
  set_time_limit(120s)
  tool = each(Tool.mouse, :finger)
  tab = open_page("Drill", tool: tool, window: (each(390, 1280), 800))
  if each(false, true) { zoom_in_on_the_floor(tab, tool) }
  before = tab.bounding_box(css(".stage"))
  stroke(tab, tool, [in_hall(183, 0)])
  stroke(tab, tool, [in_hall(188, 0)])
  expect tab.texts(css(".tone-d small")) == ["15.0 m from its left end"]
  wait(1s)
  expect tab.bounding_box(css(".stage")) == before
}

test "a double tap in mid-air marks nothing, and doesn't move the picture" {
  tool = each(Tool.mouse, :finger)
  tab = open_page("Drill", tool: tool, window: (each(390, 1280), 800))
  before = tab.bounding_box(css(".stage"))
  for _ in 0..2 { stroke(tab, tool, [in_hall(180, 100)]) }

  wait(1s)
  expect tab.count(css(".mark")) == 0
  expect tab.has_text(css(".hint"), "That wasn't near a lettered surface.")
  expect tab.bounding_box(css(".stage")) == before
}

test "in a short window, a mark that clears the hint about a miss doesn't move the picture" {
  tab = open_page("Drill", window: (1280, 740))
  tap(tab, 180, 100)
  tab.scroll_by(css(".hint"), 0.0, 1000.0)
  wait(1s)
  before = tab.bounding_box(css(".stage"))
  tap(tab, 188, 0)
  wait(1s)
  expect tab.count(css(".mark")) == 1 and tab.bounding_box(css(".stage")) == before
}

test "no run of taps moves the picture while she's marking, however it's zoomed or scrolled" {
  set_time_limit(180s)
  (tool, window) = (each(Tool.mouse, :finger), each((360, 700), (1280, 740)))
  tab = open_page("Drill", tool: tool, window: window)
  var rng = random.new(window.0 + Int(tool))
  for _ in 0..3 {
    for _ in 0..4 {
      // On a phone, the test's own pointer would scroll the page back to the picture.
      is_scrolled = window.0 > 600 and rng.below(3) > 0
      tab.scroll_by(css(".hint"), 0.0, if is_scrolled { 1000.0 } else { -1000.0 })
      wait(1s)
      before = tab.bounding_box(css(".stage"))

      // These are in view at any zoom. One is on the floor, and the other is in mid-air.
      (x, y) = (170 + rng.below(20), [0, 40][rng.below(2)])
      for _ in 0..=rng.below(4) {
        stroke(tab, tool, [in_hall(x + rng.below(3), y + rng.below(3))])
        expect tab.bounding_box(css(".stage")) == before
        wait([0ms, 0ms, 100ms, 400ms][rng.below(4)])
      }

      wait(1s)
      expect tab.bounding_box(css(".stage")) == before
    }

    tab.press_in(role(:group, "The hall"), "+")
    for _ in 0..8 { tab.press("down") }
  }
}

fn stage_width(tab: BrowserTab) -> F64 {
  wait(1s)
  tab.bounding_box(css(".stage")).width.round()
}

test "between her taps, the buttons, the keys, a pinch and a drag still move the picture" {
  set_time_limit(120s)
  tab = open_page("Drill", tool: :finger, window: (390, 800))
  stroke(tab, :finger, [in_hall(180, 100)])
  tab.tap("Zoom in")
  expect stage_width(tab) == 780.0

  stroke(tab, :finger, [in_hall(180, 100)])
  before = tab.bounding_box(css(".stage"))
  stroke(tab, :finger, [in_hall(180, 100), in_hall(180, 120)])
  wait(1s)
  expect tab.bounding_box(css(".stage")).y < before.y - 30.0

  tab.press_in(role(:group, "The hall"), "0")
  expect stage_width(tab) == 390.0

  tab.finger_down(css(".stage"), 140.0, -100.0)
  tab.finger_down(css(".stage"), 220.0, -100.0, finger: 2)
  tab.finger_move(css(".stage"), 300.0, -100.0, finger: 2)
  tab.finger_up(finger: 2)
  tab.finger_up()
  expect stage_width(tab) == 780.0 and tab.count(css(".mark")) == 0
}

test "a key that zooms while the mouse's button is down isn't undone when it lifts" {
  tab = open_page("Drill", window: (390, 800))
  point_to(tab, in_hall(180, 100))
  tab.pointer_down()
  tab.press("+")
  tab.pointer_up()
  expect stage_width(tab) == 780.0
}

test "once her marks are checked, a double tap zooms" {
  tool = each(Tool.mouse, :finger)
  tab = open_page("Drill", tool: tool, window: (390, 800))
  helpers.mark_opening(tab)
  tab.click("Check my marks")
  for _ in 0..2 { stroke(tab, tool, [in_hall(180, 100)]) }

  expect stage_width(tab) == 780.0
}

test "a finger that slides a little on a zoomed picture drags it, and marks nothing" {
  tab = open_page("Drill", tool: :finger, window: (390, 800))
  zoom_in_on_the_floor(tab, :finger)
  before = tab.bounding_box(css(".stage"))
  stroke(tab, :finger, [in_hall(183, 0), in_hall(190, 0)])
  wait(1s)
  expect tab.bounding_box(css(".stage")).x > before.x and tab.count(css(".mark")) == 0
}

test "however far a press slides, it either marks or moves a zoomed picture, and never both" {
  set_time_limit(180s)
  tool = each(Tool.mouse, :finger)
  tab = open_page("Drill", tool: tool, window: (390, 800))
  zoom_in_on_the_floor(tab, tool)
  for slide in 0..12 {
    (before, mark) = (tab.bounding_box(css(".stage")), tab.value("Mark on D"))
    start = 150 + 4 * slide
    stroke(tab, tool, [
      in_hall(start, 0),
      in_hall(if slide % 2 == 0 { start + slide } else { start - slide }, 0),
    ])
    wait(1s)
    has_moved = tab.bounding_box(css(".stage")) != before
    has_marked = tab.value("Mark on D") != mark
    expect has_moved != has_marked
  }
}

test "quick taps don't zoom the picture while she's marking, however far each one slides" {
  set_time_limit(180s)
  tool = each(Tool.mouse, :finger)
  tab = open_page("Drill", tool: tool, window: (390, 800))
  for slide in 0..12 {
    for _ in 0..2 {
      stroke(tab, tool, [in_hall(183, 0), in_hall(183 + slide, 0)])
    }

    expect stage_width(tab) == 390.0
  }
}
