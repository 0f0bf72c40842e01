import test_tabs { BrowserTab, css, wait }
import ../helpers { Tool, in_hall, middle_of, on_page, open_page, put, scrolled, stroke }
import ../rules/place_helpers { minbar, on_floor }
import ../rules/seating { Place }

with test_tabs

const modes: List<Text> = ["Explore the hall", "Treat the hall"]

fn places(tab: BrowserTab) -> List<Text> {
  ["Speaker", "Listener"].map(person => {
    (tab.attribute(person, "aria-valuetext") else "").replace(" from the qibla wall", "")
  })
}

const first_places: List<Text> = ["on the minbar, 1.0 m", "on the floor, 21.5 m"]

// How far down the page scrolls, as a finger strokes through these places in the hall.
fn swipe(tab: BrowserTab, from: (Int, Int), through: [(Int, Int)]) -> F64 {
  start = scrolled(tab)
  stroke(tab, :finger, [on_page(tab, from.0, from.1)][..] + through.map(((x, y)) => in_hall(x, y)))
  scrolled(tab) - start
}

// Scrolls until a place in the hall is 100 px above the foot of the window, if the page goes that
// far.
fn scroll_to_place(tab: BrowserTab, x: Int, y: Int, height: Int) {
  tab.hover(css(".stage"))
  tab.scroll_by(css(".stage"), 0.0, on_page(tab, x, y).y - scrolled(tab) - F64(height - 100))
  wait(100ms)
}

test "a swipe on the empty air scrolls the page, and one on the listener drags her" {
  set_time_limit(120s)
  (width, height) = each((700, 360), (844, 390), (360, 700))
  tab = open_page(modes[each(0, 1)], tool: :finger, window: (width, height), is_still: true)
  expect swipe(tab, (180, 190), [(180, 260)]) > 0.0
  expect swipe(tab, (180, 170), [(180, 120)]) < 0.0
  expect places(tab) == first_places

  scroll_to_place(tab, 215, 8, height)
  expect swipe(tab, (215, 8), [(215, 50), (165, 38)]) == 0.0
  expect places(tab) == [first_places[0], "on the platform, 16.5 m"]
}

test "a swipe anywhere on the picture drags a person who's in reach, or else scrolls" {
  set_time_limit(180s)
  (mode, width, height) = each((0, 360, 700), (1, 700, 360), (0, 915, 412), (1, 1280, 600))
  tab = open_page(modes[mode], tool: :finger, window: (width, height), is_still: true)

  // Her ring is 1.3 m in radius, or 2.3 m on a narrow screen. The browser allows a finger about
  // 15 px more.
  reach = if width <= 600 { 23 } else { 13 }
  (inside, outside) = (reach - 1, reach + 20)
  near = [(0, 0), (inside, 0), (-inside, 0), (0, inside)]
  far = [(outside, 0), (-outside, 0), (0, outside), (-110, 10), (100, 50), (-220, 150), (0, 215)]
  for (dx, dy) in near[..] + far {
    (x, y) = (215 + dx, 8 + dy)
    scroll_to_place(tab, x, y, height)
    for rise in [40, -35] {
      by = swipe(tab, (x, y), [(x, y + rise), (x + 40, y + rise)])
      if near.has((dx, dy)) {
        expect by == 0.0 and places(tab)[0] == first_places[0] and places(tab) != first_places
        put(tab, "Listener", on_floor(215))
        scroll_to_place(tab, x, y, height)
      } else {
        expect by * F64(rise) > 0.0 and places(tab) == first_places
      }
    }
  }
}

test "while one finger holds a person, another doesn't scroll the page from under her" {
  tab = open_page(modes[0], tool: :finger, window: (360, 700), is_still: true)
  tab.finger_down(css(".stage"), 215.0, -8.0)
  start = scrolled(tab)
  tab.finger_down(css(".stage"), 120.0, -100.0, finger: 2)
  tab.finger_move(css(".stage"), 120.0, -200.0, finger: 2)
  tab.finger_up(finger: 2)
  tab.finger_move(css(".stage"), 165.0, -38.0)
  expect scrolled(tab) == start and places(tab)[1] == "on the platform, 16.5 m"
}

// Each of them is dragged from these places by the middle of their figure, and only that one moves.
// If they share a place, it's the listener.
fn expect_each_is_dragged(tab: BrowserTab, tool: Tool, speaker: Place, listener: Place) {
  for at, person in ["speaker", "listener"] {
    put(tab, "Speaker", speaker)
    put(tab, "Listener", listener)
    wait(100ms)
    var expected = places(tab)
    expected[if speaker == listener { 1 } else { at }] = "on the floor, 8.0 m"
    stroke(tab, tool, [middle_of(tab, css(".{person} .figure")), on_page(tab, 80, 8)])
    expect places(tab) == expected
  }
}

test "dragging the speaker moves him, and not the listener beside him" {
  set_time_limit(120s)
  mode = modes[each(0, 1)]
  phone = open_page(mode, tool: :finger, window: (360, 700), is_still: true)
  for x in [195, 215] {
    expect_each_is_dragged(phone, :finger, on_floor(x), on_floor(215))
  }

  if mode == "Explore the hall" {
    put(phone, "Speaker", on_floor(180))
    phone.click("Rear wall, low")
    expect_each_is_dragged(phone, :finger, on_floor(180), on_floor(215))
  }

  phone.close()
  expect_each_is_dragged(open_page(mode, is_still: true), :mouse, on_floor(205), on_floor(215))
}

// They're side by side each way round, or on levels whose rings overlap.
const neighbours: List<(Place, Place)> = [
  (on_floor(210), on_floor(215)),
  (on_floor(220), on_floor(215)),
  (minbar, on_floor(45)),
  (Place { level: :platform, x: 165 }, on_floor(165)),
  (on_floor(330), Place { level: :lower_gallery, x: 330 }),
  (Place { level: :upper_gallery, x: 350 }, Place { level: :upper_gallery, x: 345 }),
]

test "the middle of a figure drags that person, however near they are and however small" {
  set_time_limit(180s)
  (mode, tool, width) = each((0, Tool.finger, 320), (1, Tool.finger, 360), (1, Tool.mouse, 1280))
  tab = open_page(modes[mode], tool: tool, window: (width, 800), is_still: true)
  if mode == 0 { tab.click("Rear wall, low") }
  for (speaker, listener) in neighbours { expect_each_is_dragged(tab, tool, speaker, listener) }
}

test "a press takes the nearer person who's in reach, and the listener if they're equally near" {
  set_time_limit(180s)
  tab = open_page(modes[0], is_still: true)
  speaker = each(205, 225, 120)
  for x in [speaker - 12, speaker + 12, 203, 209, 210, 211, 219, 220, 221, 227] {
    put(tab, "Speaker", on_floor(speaker))
    put(tab, "Listener", on_floor(215))
    var expected = places(tab)
    expected[if (x - speaker).abs() < (x - 215).abs() { 0 } else { 1 }] = "on the floor, 8.0 m"
    stroke(tab, :mouse, [in_hall(x, 8), in_hall(80, 8)])
    expect places(tab) == expected
  }
}
