// The figures here were worked out separately, by mirroring the speaker in each surface.
import test_tabs { BrowserTab, css, open_tab, wait }
import ../helpers { after_opening, can_read, finish_opening, open_page }

with test_tabs

test "the arrivals are listed in their true order, with their lengths and delays" {
  tab = open_tab("/")
  finish_opening(tab)
  expect tab.texts(css(".cards .letter")) == ["D", "A", "B", "C"]
  expect tab.texts(css(".cards small")) == [
    "18.3 m out + 4.4 m back",
    "13.2 m out + 20.4 m back",
    "27.6 m out + 22.2 m back",
    "Blocked",
  ]
  expect tab.texts(css(".delay b")) == ["1 ms", "33 ms", "80 ms"]
  expect tab.count(css(".echo-badge")) == 1 and tab.count(css(".tone-b .echo-badge")) == 1
}

test "a bar is drawn to the scale of the longest path" {
  tab = open_tab("/")
  finish_opening(tab)
  parts = [("outward", "26.6%"), ("back", "40.9%"), ("direct", "44.8%"), ("late", "79.2%")]
  for (part, share) in parts {
    expect (tab.attribute(css(".tone-a .bar .{part}"), "style") else "").contains(share)
  }
}

test "the last arrival's mirror is explained first, and the picture pulls back to show it" {
  tab = open_tab("/")
  finish_opening(tab)
  expect tab.attribute(css(".image"), "transform") == some("translate(194.55,-507.38)")
  expect tab.attribute(css(".sight-line"), "points") == some("194.55,-507.38 230,-11")
  expect tab.texts(css("figcaption")) == [
    "B. From the mirrored speaker, the path is one straight line of 49.8 m, through the bounce. The sound meets the surface and leaves it at 64°. The path is 27.5 m longer than the direct 22.3 m, so at 343 m/s it arrives 80 ms late.",
  ]

  wait(1s)
  (stage, image) = (tab.bounding_box(css(".stage")), tab.bounding_box(css(".image circle")))
  expect stage.y < image.y and image.overlaps(stage)
  expect image.overlaps(tab.bounding_box(css(".copy circle")))
}

test "a blocked surface gets a cross where the sound meets its obstacle, and no path" {
  tab = open_tab("/")
  finish_opening(tab)
  tab.click(css("button.tone-c"))
  expect tab.attribute(css(".failure"), "transform") == some("translate(312,-80.33)")
  expect tab.has_text(css("figcaption"), "the upper gallery is in the way")
  expect tab.count(css(".tone-c .ray")) == 0
}

test "choosing a row again shows all four mirrored speakers, and the next round has none" {
  tab = open_tab("/")
  finish_opening(tab)
  tab.click(css("button.tone-b"))
  expect tab.count(css(".image")) == 4 and tab.count(css(".mirrored-hall")) == 0
  expect tab.attribute(css(".tone-d .image"), "transform") == some("translate(10,46)")
  tab.click("Next round")
  wait(1s)
  expect tab.count(css(".image")) == 0
  expect tab.attribute(css(".stage"), "viewBox") == some("-30,-274 420,300")
}

// Goes to "See why", with every surface ruled out.
fn skip_to_why(tab: BrowserTab) {
  for letter in Letter.all { tab.click("No path for {letter.label}") }

  tab.click("Check my marks")
  tab.click("Check my order")
}

// Each mirrored speaker and its label are wholly in the picture, with no button over them.
fn expect_mirrors_in_view(tab: BrowserTab) {
  stage = tab.bounding_box(css(".stage"))
  buttons = ["Zoom in", "Zoom out", "Show all"].map(label => tab.bounding_box(label))
  parts = tab.bounding_boxes(css(".image circle, .image text, .copy"))
  expect parts.size is 3 | 12
  for part in parts {
    expect stage.x <= part.x and part.x + part.width <= stage.x + stage.width
    expect stage.y <= part.y and part.y + part.height <= stage.y + stage.height
    expect not buttons.any(button => button.overlaps(part))
  }
}

test "on a phone, the speaker who's mirrored in the floor has a label that can be read" {
  tab = open_tab("/")
  tab.resize(360, 700)
  finish_opening(tab)
  tab.click(css("button.tone-b"))
  wait(1s)
  expect_mirrors_in_view(tab)
}

test "on a phone, the zoom buttons don't hide the speaker who's mirrored in dome facet 5" {
  set_time_limit(120s)
  (seed, listener) = each((5, "translate(275,-11)"), (3, "translate(60,-11)"))
  tab = open_page("Drill", window: (360, 700), is_still: true, progress: after_opening(seed))
  skip_to_why(tab)
  expect tab.attribute(css(".speaker"), "transform") == some("translate(165,-46)")
  expect tab.attribute(css(".listener"), "transform") == some(listener)

  row = css("button.surface-card", showing: "Dome facet 5")
  if tab.attribute(row, "aria-pressed") != some("true") { tab.click(row) }
  expect_mirrors_in_view(tab)
  tab.click(row)
  expect tab.count(css(".image")) == 4
  expect_mirrors_in_view(tab)
}

// The picture is at its narrowest for each layout, or has just changed the size of its labels.
const windows: List<(Int, Int)> = [
  (360, 700), (360, 560), (600, 700), (601, 700), (901, 700), (1280, 800),
]

test "at any width, every mirrored speaker and label is in view, alone or with the others" {
  set_time_limit(180s)
  seed = each(0..8)
  tab = open_page("Drill", is_still: true, progress: after_opening(seed))
  skip_to_why(tab)
  for letter in [Letter.a, :b, :c, :d, :d] {
    tab.click(css("button.tone-{letter.name}"))
    for (width, height) in windows {
      tab.resize(width, height)
      expect_mirrors_in_view(tab)
    }
  }
}

test "the buttons are off the picture while there are mirrors, and it's as wide as ever" {
  set_time_limit(120s)
  (width, height) = windows[each(0..windows.size)]
  tab = open_tab("/")
  tab.resize(width, height)
  marking = tab.bounding_box(css(".stage"))
  expect width != 360 or marking.width == if height < 600 { 338.0 } else { 360.0 }
  finish_opening(tab)
  stage = tab.bounding_box(css(".stage"))
  expect stage.width == marking.width and tab.count(css(".image")) == 1
  expect not tab.bounding_boxes(css(".drawing button")).any(button => button.overlaps(stage))
}

// Scrolls down just far enough to show all four rows, and chooses one.
fn scroll_to_rows_and_choose(tab: BrowserTab, height: Int, letter: Letter) {
  rows = tab.bounding_box(css(".cards"))
  tab.scroll_by(css("figcaption"), 0.0, rows.y + rows.height - F64(height))
  tab.click(css("button.tone-{letter.name}"))
  wait(1s)
}

test "on a phone, choosing a row shows its mirror and its explanation together" {
  set_time_limit(120s)
  tab = open_tab("/")
  height = each(700, 600)
  tab.resize(360, height)
  finish_opening(tab)
  scroll_to_rows_and_choose(tab, height, :a)
  expect tab.has_text(css("figcaption"), "A. From the mirrored speaker")
  for letter in [Letter.c, :d, :b, :b, :a] {
    expect can_read(tab, tab.texts(css("figcaption"))[0], height)
    expect_mirrors_in_view(tab)
    expect tab.bounding_box(css(".stage")).y >= 0.0
    tab.click(css("button.tone-{letter.name}"))
    wait(1s)
  }
}

test "where the picture scrolls away, a chosen row's explanation can still be read" {
  set_time_limit(120s)
  (width, height) = each((360, 560), (700, 360))
  tab = open_tab("/")
  tab.resize(width, height)
  finish_opening(tab)
  scroll_to_rows_and_choose(tab, height, :a)
  expect can_read(tab, tab.texts(css("figcaption"))[0], height)
}

test "in a larger window, the explanation isn't repeated" {
  tab = open_tab("/")
  tab.resize(each(601, 901), 700)
  finish_opening(tab)
  expect tab.texts(css("figcaption, p", showing: "From the mirrored speaker")).size == 1
}
