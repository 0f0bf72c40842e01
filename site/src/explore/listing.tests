import test_tabs { BrowserTab, css }
import ../helpers { open_page, put }
import ../rules/place_helpers { every_seating, on_floor }
import ../rules/reflection
import ../rules/seating { Seating }

with test_tabs

// All that's in the tables is inside their box and its own cell, and nothing scrolls sideways.
fn expect_whole(tab: BrowserTab) {
  expect not tab.overflows_horizontally(css("html, .data-table, th span, td"))
  box = tab.bounding_boxes(css(".data-table"))[0]
  for part in tab.bounding_boxes(css("table, th span, td *")) {
    expect box.x <= part.x and part.x + part.width <= box.x + box.width
  }
}

test "on a narrow phone, the delays show whole" {
  tab = open_page("Explore the hall", tool: :finger, window: (each(320, 360, 375), 700))
  expect tab.texts(css("th")) == ["Surface", "Path", "Delay"]
  expect tab.texts(css("tbody tr")).has("Rear wall, low 49.6 m Echo 84 ms")
  expect_whole(tab)

  put(tab, "Listener", on_floor(100))
  expect tab.texts(css("tbody tr")) == [
    "Floor 10.7 m 3 ms",
    "Qibla wall 11.5 m 6 ms",
    "Dome facet 6 53.6 m Echo 128 ms",
    "Rear wall, low 61.1 m Echo 150 ms",
  ]
  expect_whole(tab)
}

// A column is as wide as its widest cell. So this finds places that show each surface that any two
// can, once with its longest delay, which has the most digits and any "Echo".
fn widest_cases() -> List<Seating> {
  var longest = Map<Text, (Int, Seating)>()
  for people in every_seating() {
    for path in reflection.paths_between(people.mouth(), people.ear()) {
      delay = Journey(path).delay_ms
      if delay > (longest.get(path.surface.name)?.0 else -1) {
        longest[path.surface.name] = (delay, people)
      }
    }
  }

  longest.values().map(it => it.1)
}

test "from 320 px wide, every surface's row shows whole, in either tab" {
  set_time_limit(180s)
  mode = each("Explore the hall", "Treat the hall")
  tab = open_page(mode, tool: :finger, window: (320, 700))
  for people in widest_cases() {
    put(tab, "Speaker", people.speaker)
    put(tab, "Listener", people.listener)
    tab.click(
      if mode == "Treat the hall" { "Show the best plan" } else { css("tbody tr:last-child .link") }
    )
    for width in [320, 360, 901] {
      tab.resize(width, 700)
      expect_whole(tab)
    }

    put(tab, "Speaker", on_floor(50))
  }
}

test "on a narrow phone, each heading still sorts the table" {
  tab = open_page("Explore the hall", tool: :finger, window: (320, 700))
  tab.tap(css("th button", text: "Surface"))
  expect tab.texts(css("tbody .link"))[0] == "Dome facet 5"
  tab.tap(css("th button", text: "Path"))
  expect tab.texts(css("tbody .link"))[0] == "Floor"
  for _ in 0..2 { tab.tap(css("th button", text: "Delay")) }
  expect tab.texts(css("tbody .link"))[0] == "Rear half-dome, low"
}
