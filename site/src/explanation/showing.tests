import test_tabs { BoundingBox, BrowserTab, css, wait }
import ../helpers { Tool, can_read, finish_opening, open_page, scroll_until, scrolled }

with test_tabs

fn is_inside(box: BoundingBox, height: Int) -> Bool {
  -1.0 < box.y and box.y + box.height < F64(height) + 1.0
}

fn choose(tab: BrowserTab, row: Str) {
  tab.click(row)
  wait(1s)
}

const endings: List<(Text, Text)> = [
  ("a", "it arrives 33 ms late"),
  ("b", "it arrives 80 ms late"),
  ("c", "So no sound gets through"),
  ("d", "it arrives 1 ms late"),
]

test "choosing a row of See why shows all of its explanation" {
  set_time_limit(120s)
  (width, height) = each((915, 412), (932, 430), (844, 390), (360, 700), (1366, 650))
  tool = if width > 1000 { Tool.mouse } else { :finger }
  tab = open_page("Drill", tool: tool, window: (width, height), is_still: true)
  finish_opening(tab)
  for (letter, ending) in endings {
    choose(tab, css("button.tone-{letter}"))
    expect can_read(tab, ending, height)
    expect width == 844 or is_inside(tab.bounding_box(css(".stage")), height)
  }
}

test "in a window that has room, choosing a row scrolls nothing" {
  tab = open_page("Drill", is_still: true)
  finish_opening(tab)
  choose(tab, css("button.tone-a"))
  expect can_read(tab, "it arrives 33 ms late", 800) and scrolled(tab) == 0.0
}

test "choosing a surface of the open hall shows all of its explanation, and a move doesn't" {
  set_time_limit(120s)
  (width, height) = each((360, 700), (844, 390), (915, 412))
  tab = open_page("Explore the hall", tool: :finger, window: (width, height), is_still: true)
  choose(tab, "Dome facet 5")
  expect can_read(tab, "it arrives 84 ms late", height) and can_read(tab, "Hide the mirror", height)
  expect width == 844 or tab.bounding_boxes(css(".stage, .image")).all(it => is_inside(it, height))

  scroll_until(tab, "Listener", if width == 360 { 300.0 } else { 40.0 })
  expect not can_read(tab, "Hide the mirror", height)
  start = scrolled(tab)
  tab.finger_down("Listener", 120.0, 9.0)
  tab.finger_move("Listener", 60.0, 9.0)
  tab.finger_up()
  wait(1s)
  expect tab.value("Listener") != "35" and scrolled(tab) == start

  tab.tap("Hide the mirror")
  expect tab.count(css(".image")) == 0
}

// These are the corners of each layout: each side of every width and height at which one changes.
const windows: List<(Int, Int)> = [
  (360, 360), (360, 599), (360, 600), (600, 600), (600, 1100), (601, 599), (601, 600), (900, 360),
  (900, 600), (900, 1200), (901, 360), (901, 515), (901, 639), (901, 640), (1100, 599), (1100, 600),
  (1920, 360), (1920, 639), (1920, 640), (1920, 1080),
]

test "in any window, a chosen surface is explained in view, with nothing over it" {
  set_time_limit(180s)
  (mode, rows) = each(
    ("Drill", [css("button.tone-d"), css("button.tone-a")]),
    ("Explore the hall", ["Rear half-dome, low", "Front half-dome, crown"]),
  )
  first = each(0, 10)
  tab = open_page(mode, is_still: true)
  if mode == "Drill" { finish_opening(tab) }
  for (width, height) in windows[first..first + 10] {
    tab.resize(width, height)
    is_picture_kept = width > 900 or (width <= 600 and height >= 600)
    for at, row in rows {
      // She has either scrolled just far enough to reach the row, or as far as she can.
      scroll_until(tab, row, if at == 0 { F64(height) - 130.0 } else { 0.0 })
      choose(tab, row)
      expect can_read(tab, "ms late.", height)
      stage = tab.bounding_box(css(".stage"))
      if is_picture_kept {
        expect stage.y + stage.height > min(stage.height, F64(height)) / 2.0
      }
    }
  }
}

test "in any layout, nothing scrolls if the explanation is already in view" {
  set_time_limit(120s)
  (mode, row) = each(("Drill", css("button.tone-d")), ("Explore the hall", "Floor"))
  tab = open_page(mode, is_still: true)
  if mode == "Drill" { finish_opening(tab) }
  for (width, height) in [(360, 900), (600, 1000), (700, 1100), (901, 600), (1100, 700)] {
    tab.resize(width, height)
    tab.scroll_by(css("h1"), 0.0, -2000.0)
    wait(1s)
    expect is_inside(tab.bounding_box(row), height)
    choose(tab, row)
    expect can_read(tab, "it arrives 1 ms late", height) and scrolled(tab) == 0.0
    choose(tab, row)
  }
}
