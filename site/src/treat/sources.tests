import test_tabs { css }
import ../helpers { open_page, put }
import ../rules/hall
import ../rules/place_helpers { on_floor }
import ./treat_helpers { counts, line, rows, seat }

with test_tabs

test "the table has the surfaces that send echoes, with the most first" {
  expect rows(open_page("Treat the hall")) == [
    "Rear wall, low | 3.6 m | 46 | 9",
    "Dome facet 6 | 3.6 m | 17 | 0",
    "Dome facet 5 | 3.8 m | 12 | 0",
    "Lower gallery, front | 1.1 m | 9 | 0",
    "Rear half-dome, low | 3.4 m | 8 | 6",
    "Dome facet 4 | 3.8 m | 4 | 3",
  ]
}

test "choosing a row picks out its surface and the places that get its echo, lined or not" {
  tab = open_page("Treat the hall", lined: if each(true, false) { ["Dome facet 5"] } else { [] })
  tab.click("Dome facet 5")
  expect tab.attribute(css(".highlight"), "points") == some("234,-224 199,-238")
  expect tab.count(css(".picked")) == 12 and tab.count(css(".seat.aside")) == 78
  for x in 205..=260 by 5 { expect tab.count(css("{seat(x, 0)}.picked")) == 1 }
  expect tab.has_text(css("figcaption"), "In the bare hall, its echo reaches 12 places")
  tab.click("Dome facet 5")
  expect tab.count(css(".picked, .seat.aside, .highlight")) == 0
}

test "nothing is picked out once the chosen surface has lost its row" {
  tab = open_page("Treat the hall")
  tab.click("Lower gallery, front")
  put(tab, "Speaker", on_floor(45))
  expect rows(tab).size == 8 and tab.count(css(".picked, .seat.aside, .highlight")) == 0
}

test "however many surfaces are lined, each has a row" {
  short = hall.surfaces.filter(it => it.edge.squared_length() <= 36 * 36).map(it => it.name)
  tab = open_page("Treat the hall", lined: short)
  expect rows(tab).size > 25
  for name in short { expect rows(tab).any(row => row.starts_with("{name} |")) }
}

test "a lined surface stays picked out when its echo no longer reaches any place" {
  tab = open_page("Treat the hall")
  line(tab, ["Lower gallery, front"])
  tab.click("Lower gallery, front")
  expect tab.count(css(".picked")) == 9
  put(tab, "Speaker", on_floor(45))
  expect counts(tab) == "18, 67, 5"
  expect tab.count(css(".highlight")) == 1 and tab.count(css(".picked")) == 0
  expect tab.texts(css("figcaption"))[0].ends_with("In the bare hall, its echo reaches 0 places.")
}
