import test_tabs { BrowserTab, css, open_blank_tab, open_tab, wait }
import ../helpers { tap }
import ../picture/plane { Face }
import ../rules/hall

with test_tabs

test "a tap marks the nearest lettered surface, and a second tap moves the mark" {
  tab = open_tab("/")
  expect tab.is_visible("Still to answer: A, B, C and D.")
  tap(tab, 188, 6)
  expect tab.attribute(css(".tone-d .mark"), "transform") == some("translate(188,0)")
  expect tab.is_visible("15.0 m from its left end")
    and tab.is_visible("Still to answer: A, B and C.")
  tap(tab, 100, -4)
  expect tab.count(css(".mark")) == 1
  expect tab.attribute(css(".tone-d .mark"), "transform") == some("translate(100,0)")
}

test "a tap in mid-air marks nothing, and says why" {
  tab = open_tab("/")
  tap(tab, 180, 100)
  expect tab.count(css(".mark")) == 0
  expect tab.has_text(css(".hint"), "That wasn't near a lettered surface.")
}

test "a slider moves the mark from left to right, even on the ceiling" {
  tab = open_tab("/")
  tab.type("Mark on A", "44")
  expect tab.attribute(css(".tone-a .mark"), "transform") == some("translate(90,-155)")
  expect tab.is_visible("4.4 m from its left end")
}

test "on every surface, a slider goes to the right, or else straight up" {
  for surface in hall.surfaces {
    (edge, face) = (surface.edge, Face(surface.edge))
    (first, last) = (face.spot(as_seen(edge, 0)), face.spot(as_seen(edge, last_spot(edge))))
    expect last.x > first.x or (last.x == first.x and last.y < first.y)
  }
}

test "No path replaces a mark, and can be taken back" {
  tab = open_tab("/")
  tab.type("Mark on A", "10")
  tab.click("No path for A")
  expect tab.count(css(".mark")) == 0 and tab.count(css(".tone-a .ruled-out")) == 1
  tab.click("No path for A")
  expect tab.count(css(".ruled-out")) == 0 and tab.is_visible("Still to answer: A, B, C and D.")
}

test "a tap still lands on its place when the picture is zoomed in, and a drag marks nothing" {
  tab = open_tab("/")
  tab.click("Zoom in")
  wait(1s)
  helpers.point_to(tab, 180, 100)
  tab.pointer_down()
  helpers.point_to(tab, 180, 170)
  tab.pointer_up()
  wait(1s)
  expect tab.count(css(".mark")) == 0 and tab.is_visible("Still to answer: A, B, C and D.")
  zoomed = tab.bounding_box(css(".stage"))
  tap(tab, 188, 6)
  expect tab.attribute(css(".tone-d .mark"), "transform") == some("translate(188,0)")
  wait(1s)
  expect tab.bounding_box(css(".stage")) == zoomed
}

test "a mark gets a line that's square to its surface, and points into the hall" {
  tab = open_tab("/")
  tab.type("Mark on D", "62")
  expect tab.attribute(css(".normal"), "points") == some("100,0 100,-400")
}

type Tool = mouse | finger

fn open_for(tool: Tool, width: Int, height: Int) -> BrowserTab {
  tab = open_blank_tab()
  if tool == :finger { tab.add_touch_screen() }
  tab.resize(width, height)
  tab.visit("/")
  tab
}

// Presses at the first of these places in the hall, moves through the others, and lets go.
fn stroke(tab: BrowserTab, tool: Tool, places: [(Int, Int)]) {
  for at, (x, y) in places {
    if tool == :mouse {
      helpers.point_to(tab, x, y)
      if at == 0 { tab.pointer_down() }
    } else if at == 0 {
      tab.finger_down(css(".stage"), F64(x), F64(-y))
    } else {
      tab.finger_move(css(".stage"), F64(x), F64(-y))
    }
  }

  if tool == :mouse { tab.pointer_up() } else { tab.finger_up() }
}

fn zoom_in_on_the_floor(tab: BrowserTab, tool: Tool) {
  tab.click("Zoom in")
  wait(1s)
  stroke(tab, tool, [(180, 100), (180, 180)])
  wait(2s)
}

test "correcting a mark at once doesn't move the picture" {
  set_time_limit(120s)
  tool = each(Tool.mouse, :finger)
  tab = open_for(tool, each(390, 1280), 800)
  if each(false, true) { zoom_in_on_the_floor(tab, tool) }
  before = tab.bounding_box(css(".stage"))
  stroke(tab, tool, [(183, 0)])
  stroke(tab, tool, [(188, 0)])
  expect tab.texts(css(".tone-d small")) == ["15.0 m from its left end"]
  wait(1s)
  expect tab.bounding_box(css(".stage")) == before
}

test "a double tap in mid-air marks nothing, and doesn't move the picture" {
  tool = each(Tool.mouse, :finger)
  tab = open_for(tool, each(390, 1280), 800)
  before = tab.bounding_box(css(".stage"))
  for _ in 0..2 { stroke(tab, tool, [(180, 100)]) }

  wait(1s)
  expect tab.count(css(".mark")) == 0
  expect tab.has_text(css(".hint"), "That wasn't near a lettered surface.")
  expect tab.bounding_box(css(".stage")) == before
}
