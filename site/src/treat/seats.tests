import test_tabs { css }
import ../helpers { in_hall, open_page, point_to, put }
import ../rules/place_helpers { on_floor }
import ../rules/seating { Place }
import ./treat_helpers { counts, seat }

with test_tabs

test "every place but the speaker's is marked and counted, and the listener's paths are drawn" {
  tab = open_page("Treat the hall")
  expect tab.texts(css(".counts li")) == ["Clear 31", "Echo 59", "Cut off 0"]
  expect counts(tab) == "31, 59, 0" and tab.count(css(seat(10, 30))) == 0
  expect tab.count(css(".tone-echo .ray")) == 3 and tab.count(css(".tone-early .ray")) == 3
  expect tab.is_visible("The listener's place has an echo.")
}

test "the back of the lower gallery is cut off from a speaker on the floor" {
  tab = open_page("Treat the hall")
  put(tab, "Speaker", on_floor(45))
  put(tab, "Listener", Place { level: :lower_gallery, x: 330 })
  expect counts(tab) == "18, 67, 5" and tab.is_visible("The listener's place is cut off.")
  for x in 330..=350 by 5 { expect tab.count(css("{seat(x, 40)} .cut_off")) == 1 }
  expect tab.count(css(seat(10, 30))) == 1 and tab.count(css(seat(45, 0))) == 0
}

test "the marks keep up with a drag, and the open hall has the same people" {
  tab = open_page("Treat the hall")
  point_to(tab, in_hall(10, 38))
  tab.pointer_down()
  point_to(tab, in_hall(45, 8))
  expect counts(tab) == "18, 67, 5"
  point_to(tab, in_hall(165, 38))
  expect counts(tab) == "0, 90, 0"
  tab.pointer_up()
  point_to(tab, in_hall(215, 8))
  tab.pointer_down()
  point_to(tab, in_hall(250, 8))
  tab.pointer_up()
  tab.click("Explore the hall")
  expect tab.is_visible("Speaker on the platform, 16.5 m from the qibla wall")
  expect tab.is_visible("Listener on the floor, 25.0 m from the qibla wall")
}

test "on a phone, the marks don't overlap, and each kind has a height of its own" {
  tab = open_page("Treat the hall")
  tab.resize(360, 700)
  put(tab, "Speaker", on_floor(45))
  marks = tab.bounding_boxes(css(".seat .sign"))
  for i, mark in marks { expect not marks[..i].any(other => other.overlaps(mark)) }

  heights = ["clear", "cut_off", "echo"].map(it => tab.bounding_boxes(css(".seat .{it}"))[0].height)
  expect heights[0] >= 3.0 and heights[1] >= 1.7 * heights[0] and heights[2] >= 1.7 * heights[1]
  expect not tab.overflows_horizontally(css("html"))
}

test "the listener stands out from the marks, and hides none but her own" {
  tab = open_page("Treat the hall")
  (width, height) = each((1280, 800), (360, 700))
  tab.resize(width, height)
  behind_her = ".seat:has(~ .among-marks)"
  expect tab.count(css(behind_her)) == 1 and tab.count(css("{seat(215, 0)}{behind_her}")) == 1

  (figure, head) =
    (tab.bounding_box(css(".listener .figure")), tab.bounding_box(css(".listener circle")))
  expect figure.height >= 16.0
  for x in [210, 220] {
    mark = tab.bounding_box(css("{seat(x, 0)} .echo"))
    expect mark.height >= 10.0 and head.y + head.height / 2.0 < mark.y
  }

  put(tab, "Listener", Place { level: :lower_gallery, x: 330 })
  expect tab.count(css(behind_her)) == 1 and tab.count(css("{seat(330, 40)}{behind_her}")) == 1
  expect counts(tab) == "31, 59, 0"
}
