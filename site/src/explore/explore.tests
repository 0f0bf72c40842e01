import test_tabs { BrowserTab, css, open_tab, wait }
import ../helpers { in_hall, open_page, point_to, put }
import ../rules/place_helpers { minbar, on_floor }
import ../rules/seating { Place }

with test_tabs

fn listener(tab: BrowserTab) -> Text { tab.attribute(css(".listener"), "transform") else "" }

// These figures were worked out separately, by mirroring the speaker in each surface.
test "every reflection is listed and drawn, with the echoes picked out" {
  tab = open_page("Explore the hall")
  expect tab.texts(css("h2")) == ["6 reflections, 3 echoes"]
  expect tab.texts(css("tbody td")).chunks(3).map(row => row.join(" | ")) == [
    "Floor | 21.3 m | 1 ms",
    "Qibla wall | 22.8 m | 6 ms",
    "Front half-dome, crown | 32.6 m | 34 ms",
    "Rear wall, low | 49.6 m | Echo 84 ms",
    "Dome facet 5 | 49.7 m | Echo 84 ms",
    "Rear half-dome, low | 52.4 m | Echo 92 ms",
  ]
  expect tab.count(css(".tone-echo .ray")) == 3 and tab.count(css(".tone-early .ray")) == 3
}

test "a dragged listener goes to the nearest place to sit, and stays there once let go" {
  tab = open_page("Explore the hall")
  point_to(tab, in_hall(215, 8))
  tab.pointer_down()
  point_to(tab, in_hall(331, 95))
  expect listener(tab) == "translate(330,-89)"
  tab.pointer_up()
  point_to(tab, in_hall(100, 8))
  expect listener(tab) == "translate(330,-89)"
  expect tab.is_visible("Listener in the upper gallery, 33.0 m from the qibla wall")
}

test "a drag that's interrupted is over" {
  tab = open_page("Explore the hall")
  tab.finger_down(css(".stage"), 215.0, -8.0)
  tab.finger_move(css(".stage"), 250.0, -8.0)
  tab.cancel_touch()
  point_to(tab, in_hall(100, 8))
  expect listener(tab) == "translate(250,-11)"
}

test "a thumb that brushes the picture doesn't move whoever is being dragged" {
  tab = open_page("Explore the hall")
  tab.finger_down(css(".stage"), 215.0, -8.0)
  tab.finger_down(css(".stage"), 60.0, -100.0, finger: 2)
  tab.finger_move(css(".stage"), 70.0, -100.0, finger: 2)
  expect listener(tab) == "translate(215,-11)"
}

test "a drag follows its own finger to the end, wherever another lands, moves and lifts" {
  set_time_limit(120s)
  tab = open_page("Explore the hall")
  tab.finger_down(css(".stage"), 215.0, -8.0)

  // These are in the air, on the speaker, and on the listener.
  (x, y) = each((60.0, -100.0), (10.0, -38.0), (222.0, -12.0))
  tab.finger_down(css(".stage"), x, y, finger: 2)
  tab.finger_move(css(".stage"), 100.0, -8.0, finger: 2)
  expect listener(tab) == "translate(215,-11)"
  if each(true, false) { tab.finger_up(finger: 2) }
  tab.finger_move(css(".stage"), 250.0, -8.0)
  expect listener(tab) == "translate(250,-11)"
  expect tab.attribute(css(".speaker"), "transform") == some("translate(10,-46)")
}

test "a drag that's cut short by leaving the hall doesn't hold up the next one" {
  tab = open_page("Explore the hall")
  tab.finger_down(css(".stage"), 215.0, -8.0)
  tab.press_in("Explore the hall", "left")
  tab.finger_up()
  tab.click("Explore the hall")
  point_to(tab, in_hall(215, 8))
  tab.pointer_down()
  point_to(tab, in_hall(250, 8))
  expect listener(tab) == "translate(250,-11)"
}

test "a chosen mirror goes on to explain why its path has gone" {
  tab = open_page("Explore the hall")
  tab.click("Qibla wall")
  expect tab.attribute(css(".image"), "transform") == some("translate(-10,-46)")
  tab.type("Listener", "60")
  expect listener(tab) == "translate(340,-11)"
  expect tab.has_text(css("figcaption"), "the muezzin's platform is in the way")
  expect tab.has_text(css(".hint"), "The direct sound is blocked here.")
  tab.click("Hide the mirror")
  expect tab.count(css(".image")) == 0
}

test "sound that would go through the platform and then a gallery is stopped by the platform" {
  tab = open_page("Explore the hall")
  tab.click("Floor")
  put(tab, "Speaker", on_floor(90))
  put(tab, "Listener", Place { level: :upper_gallery, x: 320 })
  expect tab.has_text(css("figcaption"), "the muezzin's platform is in the way")
  expect tab.attribute(css(".failure"), "transform") == some("translate(182,-26)")
}

test "sound that would come down through both galleries is stopped by the upper one" {
  tab = open_page("Explore the hall")
  put(tab, "Speaker", Place { level: :platform, x: 145 })
  put(tab, "Listener", Place { level: :upper_gallery, x: 330 })
  tab.click("Rear half-dome, middle")
  put(tab, "Listener", on_floor(340))
  expect tab.has_text(css("figcaption"), "the upper gallery is in the way")
  expect tab.attribute(css(".failure"), "transform") == some("translate(336.32,-78)")
}

test "the picture holds still while someone is dragged" {
  tab = open_page("Explore the hall")
  tab.click("Rear wall, low")
  wait(1s)
  before = tab.attribute(css(".stage"), "viewBox")
  point_to(tab, in_hall(10, 38))
  tab.pointer_down()
  point_to(tab, in_hall(100, 8))
  wait(1s)
  expect tab.attribute(css(".image"), "transform") == some("translate(620,-16)")
  expect tab.attribute(css(".stage"), "viewBox") == before
  tab.pointer_up()
  wait(1s)
  expect tab.attribute(css(".stage"), "viewBox") != before
}

test "a place that no reflection reaches says so" {
  tab = open_page("Explore the hall")
  tab.type("Speaker", "3")
  tab.type("Listener", "80")
  expect tab.texts(css("h2")) == ["0 reflections, 0 echoes"] and tab.is_disabled("Listen")
  expect tab.has_text(css(".panel"), "No single bounce reaches the listener here.")
}

test "a look at the hall doesn't lose a half-marked round" {
  tab = open_tab("/")
  tab.type("Mark on A", "40")
  tab.click("Explore the hall")
  tab.click("Drill")
  expect tab.value("Mark on A") == "40" and tab.count(css(".mark")) == 1
}

test "a lined surface is drawn and counted, and its reflection is left out" {
  expect open_page("Explore the hall").count(css(".lined-count, .lining")) == 0
  tab = open_page("Explore the hall", lined: ["Dome facet 5"])
  expect tab.texts(css("h2")) == ["5 reflections, 2 echoes"] and tab.count(css(".ray")) == 5
  expect tab.is_visible("1 surface is lined. A lined surface reflects nothing.")
  expect tab.attribute(css(".lining .ribs"), "points") == some("234.74,-225.86 199.74,-239.86")
  expect not tab.has_text(css("tbody"), "Dome facet 5")
}

test "a place whose reflections are all lined has nothing to list or play" {
  tab = open_page("Explore the hall", lined: ["Dome facet 4"])
  put(tab, "Speaker", on_floor(45))
  put(tab, "Listener", Place { level: :lower_gallery, x: 325 })
  expect tab.texts(css("h2")) == ["0 reflections, 0 echoes"] and tab.is_disabled("Listen")
  expect tab.has_text(css(".panel"), "The direct sound is blocked here.")
  expect tab.has_text(css(".panel"), "or stripping a surface.")
}

test "the speaker's place survives a reload, and the listener's doesn't" {
  tab = open_page("Explore the hall")
  put(tab, "Speaker", Place { level: :platform, x: 165 })
  put(tab, "Listener", on_floor(100))
  tab.reload()
  tab.click("Explore the hall")
  expect tab.is_visible("Speaker on the platform, 16.5 m from the qibla wall")
  expect listener(tab) == "translate(215,-11)"
}

test "a mirror goes while its surface faces away from someone, and then comes back" {
  tab = open_page("Explore the hall")
  put(tab, "Speaker", on_floor(140))
  put(tab, "Listener", on_floor(200))
  expect tab.texts(css("tbody tr")).has("Platform, underside 6.5 m 1 ms")
  tab.click("Platform, underside")

  put(tab, "Speaker", minbar)
  expect tab.has_text(css("figcaption"), "This surface faces away from one of them.")
  expect tab.count(css(".image, .failure")) == 0

  put(tab, "Speaker", on_floor(45))
  expect tab.count(css(".image")) == 1
  expect tab.has_text(
    css("figcaption"),
    "The dotted line from the mirrored speaker misses this surface.",
  )
  expect tab.attribute(css(".failure"), "transform") == some("translate(107,-26)")
}
