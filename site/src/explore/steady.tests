import test_tabs { BrowserTab, css, wait }
import ../helpers { open_for, put, scroll_until, scrolled }
import ../rules/seating { Place }

with test_tabs

test "moving the listener to fewer reflections doesn't scroll a page that's near its end" {
  tab = open_for(:finger, 360, 700)
  tab.click("Explore the hall")
  scroll_until(tab, "Listener", 300.0)
  (start, slider) = (scrolled(tab), tab.bounding_box("Listener"))
  put(tab, "Listener", Place { level: :floor, x: 100 })
  wait(1s)
  expect tab.count(css("tbody tr")) == 4
  expect scrolled(tab) == start and tab.bounding_box("Listener") == slider
}
