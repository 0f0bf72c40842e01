import random
import test_tabs { BrowserTab, css, wait }
import ../helpers { on_page, open_page, point_to, put, scroll_until, scrolled }
import ../rules/place_helpers { on_floor }

with test_tabs

test "moving the listener to fewer reflections doesn't scroll a page that's near its end" {
  tab = open_page("Explore the hall", tool: :finger, window: (360, 700))
  scroll_until(tab, "Listener", 300.0)
  (start, slider) = (scrolled(tab), tab.bounding_box("Listener"))
  put(tab, "Listener", on_floor(100))
  wait(1s)
  expect tab.count(css("tbody tr")) == 4
  expect scrolled(tab) == start and tab.bounding_box("Listener") == slider
}

// Chooses a surface, and shows any best plan, since a move changes what those say.
fn make_busy(tab: BrowserTab, mode: Str) {
  tab.click("Dome facet 5")
  if mode == "Treat the hall" { tab.click("Show the best plan") }
}

test "no move of either person scrolls the page, wherever it has been scrolled to" {
  set_time_limit(120s)
  (width, height) = each((360, 700), (844, 390), (915, 412), (1280, 800))
  mode = each("Explore the hall", "Treat the hall")
  tab = open_page(mode, window: (width, height), is_still: true)
  make_busy(tab, mode)
  var rng = random.new(width)
  for up in [0.0, 250.0, 120.0, 400.0] {
    for person in ["Listener", "Speaker"] {
      tab.focus(person)
      for by in [2000.0, -up] { tab.scroll_by(person, 0.0, by) }

      wait(100ms)
      start = scrolled(tab)
      for _ in 0..6 {
        tab.press(["pageup", "pageup", "pagedown", "home", "end"][rng.below(5)])
        wait(100ms)
        expect scrolled(tab) == start
      }
    }
  }
}

test "dragging a person in a picture that stays in view doesn't scroll what's under it" {
  set_time_limit(120s)
  mode = each("Explore the hall", "Treat the hall")
  tab = open_page(mode, window: (360, 700), is_still: true)
  make_busy(tab, mode)
  tab.scroll_by(css(".stage"), 0.0, 2000.0)
  wait(100ms)
  start = scrolled(tab)
  point_to(tab, on_page(tab, 10, 38))
  tab.pointer_down()
  for (x, y) in [(100, 8), (165, 38), (330, 48), (345, 8), (10, 38)] {
    point_to(tab, on_page(tab, x, y))
    wait(100ms)
    expect tab.attribute(css(".speaker"), "transform") == some("translate({x},{-y - 8})")
    expect scrolled(tab) == start
  }
}
