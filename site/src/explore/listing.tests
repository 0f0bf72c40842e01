import test_tabs { BrowserTab, css }
import ../helpers { open_for, put }
import ../rules/seating { Place }

with test_tabs

// All that's in the tables is inside their box and its own cell, and nothing scrolls sideways.
fn expect_whole(tab: BrowserTab) {
  expect not tab.overflows_horizontally(css("html, .data-table, th, td"))
  panel = tab.bounding_box(css(".panel"))
  for part in tab.bounding_boxes(css("table, th span, td *")) {
    expect panel.x <= part.x and part.x + part.width <= panel.x + panel.width
  }
}

test "on a narrow phone, the delays show whole" {
  tab = open_for(:finger, each(320, 360, 375), 700)
  tab.click("Explore the hall")
  expect tab.texts(css("th")) == ["Surface", "Path", "Delay"]
  expect tab.texts(css("tbody tr")).has("Rear wall, low 49.6 m Echo 84 ms")
  expect_whole(tab)

  put(tab, "Listener", Place { level: :floor, x: 100 })
  expect tab.texts(css("tbody tr")) == [
    "Floor 10.7 m 3 ms",
    "Qibla wall 11.5 m 6 ms",
    "Dome facet 6 53.6 m Echo 128 ms",
    "Rear wall, low 61.1 m Echo 150 ms",
  ]
  expect_whole(tab)
}
