import test_tabs { BrowserTab, css }
import ../helpers { open_page, put }
import ../rules/place_helpers { on_floor }
import ../rules/seating { Place }
import ./treat_helpers { budget, counts, line, lined, rows }

with test_tabs

fn compared(tab: BrowserTab) -> List<Text> { tab.texts(css(".best tbody tr")) }

test "the best plan is shown beside hers, and only replaces it when she says" {
  tab = open_page("Treat the hall")
  hers: List<Text> = ["Rear wall, low", "Dome facet 6", "Dome facet 5"]
  line(tab, hers)
  expect tab.count(css(".best")) == 0
  tab.click("Show the best plan")
  names: List<Text> = [
    "Rear wall, low",
    "Dome facet 6",
    "Lower gallery, front",
    "Rear half-dome, low",
  ]
  expect tab.texts(css(".best li")) == names and tab.is_visible("Line 4 surfaces, for 11.7 m:")
  expect tab.texts(css(".best th")) == ["Plan", "Cost", "Clear", "Echo", "Cut off"]
  expect compared(tab) == ["Best 11.7 m 74 16 0", "Yours 11.0 m 69 21 0"] and lined(tab) == hers

  tab.click("Use this plan")
  expect lined(tab) == names and counts(tab) == "74, 16, 0"
  expect compared(tab) == ["Best 11.7 m 74 16 0", "Yours 11.7 m 74 16 0"]

  put(tab, "Speaker", on_floor(45))
  expect tab.count(css(".best")) == 0 and lined(tab).sorted() == names.sorted()
  expect counts(tab) == "29, 56, 5"
  expect rows(tab).size == 9 and rows(tab)[8] == "Lower gallery, front | 1.1 m | 0 | 0"
  tab.click("Strip Lower gallery, front")
  expect rows(tab).size == 8 and tab.is_focused(css(".sources"))
}

test "a best plan can take the whole budget, and says so if it's to line nothing" {
  tab = open_page("Treat the hall")
  put(tab, "Speaker", on_floor(45))
  tab.click("Show the best plan")
  expect tab.texts(css(".best li")) == [
    "Rear wall, low",
    "Front half-dome, middle",
    "Front half-dome, crown",
    "Platform, front edge",
  ]
  expect compared(tab) == ["Best 12.0 m 50 35 5", "Yours 0.0 m 18 67 5"]
  tab.click("Use this plan")
  expect budget(tab) == "Budget 12 m, with 12.0 m used"

  tab.click("Strip all")
  tab.type("Budget", "3")
  tab.click("Show the best plan")
  expect tab.has_text(css(".best"), "Line nothing.") and tab.count(css(".best li")) == 0
  expect compared(tab) == ["Best 0.0 m 18 67 5", "Yours 0.0 m 18 67 5"]
}

test "lining more than the best plan can clear no more places" {
  tab = open_page("Treat the hall")
  put(tab, "Speaker", Place { level: :platform, x: 165 })
  tab.click("Show the best plan")
  expect tab.texts(css(".best li")).sorted() == ["Dome facet 3", "Qibla wall"]
  expect compared(tab) == ["Best 11.0 m 25 65 0", "Yours 0.0 m 0 90 0"]

  tab.type("Budget", "50")
  tab.click("Show the best plan")
  expect tab.texts(css(".best li"))
    == tab.texts(css(".sources .link")).filter(name => name != "Minbar riser 5")
  tab.click("Use this plan")
  line(tab, ["Minbar riser 5"])
  expect compared(tab) == ["Best 33.7 m 69 16 5", "Yours 34.3 m 69 0 21"]
}

test "the best plan hides when the speaker or the budget changes, even if it's changed back" {
  tab = open_page("Treat the hall")
  tab.click("Show the best plan")
  (slider, values) = each(("Speaker", ["1", "0"]), ("Budget", ["13", "12"]))
  window = if each(true, false) { tab } else { open_page("Treat the hall") }
  if slider == "Speaker" { window.click("Explore the hall") }
  for value in values { window.type(slider, value) }
  window.click("Treat the hall")
  expect tab.count(css(".best")) == 0 and tab.is_visible("Show the best plan")
}

test "the best plan stays while she moves the listener, or lines a surface in any window" {
  tab = open_page("Treat the hall")
  tab.click("Show the best plan")
  tab.type("Listener", "3")
  line(tab, ["Dome facet 6"])
  line(open_page("Treat the hall"), ["Rear wall, low"])
  expect compared(tab) == ["Best 11.7 m 74 16 0", "Yours 7.2 m 61 29 0"]
}

test "on a phone, the best plan comes into view below the picture" {
  tab = open_page("Treat the hall")
  tab.resize(360, 700)
  tab.click("Show the best plan")
  (key, best) = (tab.bounding_box(css(".counts")), tab.bounding_box(css(".best")))
  expect key.y + key.height <= best.y and best.y + best.height <= 700.0
  expect tab.is_focused(css(".best")) and not tab.overflows_horizontally(css("html, .comparison"))
}

test "a double click on the button that shows the best plan doesn't use it" {
  tab = open_page("Treat the hall")
  tab.resize(360, 700)
  line(tab, ["Dome facet 4"])
  button = tab.bounding_box("Show the best plan")
  tab.scroll_by(css(".sources"), 0.0, button.y + button.height - 690.0)
  tab.double_click("Show the best plan")
  expect tab.count(css(".best")) == 1 and lined(tab) == ["Dome facet 4"]
}

test "clicking about at random never breaks the treatment" {
  set_time_limit(180s)
  tab = open_page("Treat the hall")
  tab.click("Show the best plan")
  expect tab.run_random_steps(40) succeeds
}
