import test_tabs { css }
import ../helpers { open_page, put }
import ../rules/place_helpers { on_floor }
import ./treat_helpers { budget, counts, line, lined, rows, seat }

with test_tabs

test "lining cures echoes as far as the budget allows, and the table stays as it was" {
  tab = open_page("Treat the hall")
  bare_rows = rows(tab)
  expect budget(tab) == "Budget 12 m, with 0.0 m used"
  cures = [
    ("Dome facet 6", "31, 59, 0"), ("Rear wall, low", "61, 29, 0"), ("Dome facet 5", "69, 21, 0"),
  ]
  for (name, expected) in cures {
    tab.click("Line {name}")
    expect counts(tab) == expected and rows(tab) == bare_rows
  }

  saved = tab.stored(:local, "plan")
  tab.click("Line Lower gallery, front")
  expect tab.has_text(css(".toast"), "Lining Lower gallery, front would be 0.1 m over the budget.")
  expect counts(tab) == "69, 21, 0" and budget(tab) == "Budget 12 m, with 11.0 m used"
  expect lined(tab).size == 3 and tab.stored(:local, "plan") == saved

  held = "The budget can't go below the 11.0 m that's in use."
  tab.type("Budget", "11")
  expect budget(tab) == "Budget 11 m, with 11.0 m used" and not tab.is_visible(held)
  tab.type("Budget", "10")
  expect budget(tab) == "Budget 11 m, with 11.0 m used" and tab.is_visible(held)
  expect tab.value("Budget") == "11"

  tab.type("Budget", "13")
  tab.click("Line Lower gallery, front")
  expect counts(tab) == "78, 12, 0" and budget(tab) == "Budget 13 m, with 12.1 m used"
  expect rows(tab) == bare_rows and not tab.is_visible(held)
}

test "a slider that's dragged below what's in use stops there" {
  tab = open_page("Treat the hall")
  line(tab, ["Rear wall, low"])
  box = tab.bounding_box("Budget")
  tab.point_at("Budget", box.width / 2.0, box.height / 2.0)
  tab.pointer_down()
  for x in [10.0, 2.0] { tab.point_at("Budget", x, box.height / 2.0) }
  tab.pointer_up()
  expect tab.value("Budget") == "4" and budget(tab) == "Budget 4 m, with 3.6 m used"
}

test "one surface can be stripped, or all of them, which leaves the budget as it is" {
  tab = open_page("Treat the hall")
  tab.type("Budget", "20")
  line(tab, ["Rear wall, low", "Dome facet 6", "Dome facet 5"])
  tab.click("Strip Dome facet 5")
  expect counts(tab) == "61, 29, 0" and lined(tab) == ["Rear wall, low", "Dome facet 6"]
  tab.click("Strip all")
  expect counts(tab) == "31, 59, 0" and lined(tab).is_empty()
  expect budget(tab) == "Budget 20 m, with 0.0 m used"
  tab.type("Budget", "0")
  tab.click("Line Dome facet 4")
  expect tab.has_text(css(".toast"), "3.8 m over the budget") and lined(tab).is_empty()
}

test "a place that heard only an echo is cut off once that's lined" {
  tab = open_page("Treat the hall")
  put(tab, "Speaker", on_floor(45))
  expect tab.count(css("{seat(325, 40)} .echo")) == 1
  line(tab, ["Dome facet 4"])
  expect counts(tab) == "24, 60, 6" and tab.count(css("{seat(325, 40)} .cut_off")) == 1
}

test "on a phone, the table fits, and the counts and a refusal are in view from its last row" {
  tab = open_page("Treat the hall")
  tab.resize(360, 700)
  put(tab, "Speaker", on_floor(45))
  tab.type("Budget", "0")
  tab.click(css("tbody tr:last-child .toggle"))
  expect not tab.overflows_horizontally(css("html, .sources"))
  for part in [".stage", ".counts", ".toast"] {
    box = tab.bounding_box(css(part))
    expect box.y >= 0.0 and box.y + box.height <= 700.0
  }
}
