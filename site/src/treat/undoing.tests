import test_tabs { BrowserTab, css }
import ../helpers { finish_opening, open_page, put }
import ../playback/sound { Knock, Loudspeaker }
import ../rules/place_helpers { on_floor }
import ./treat_helpers { budget, counts, line, lined }

with test_tabs

const three: List<Text> = ["Rear wall, low", "Dome facet 6", "Dome facet 5"]

// Presses Undo, and gives the counts.
fn press_undo(tab: BrowserTab) -> Text {
  tab.click("Undo")
  counts(tab)
}

test "Undo takes back one step at a time, until none is left" {
  tab = open_page("Treat the hall")
  expect tab.is_disabled("Undo")
  line(tab, three)
  expect counts(tab) == "69, 21, 0"
  for (expected, used) in [("61, 29, 0", "7.2"), ("46, 44, 0", "3.6"), ("31, 59, 0", "0.0")] {
    expect press_undo(tab) == expected and budget(tab) == "Budget 12 m, with {used} m used"
  }

  expect tab.is_disabled("Undo")
}

test "using the best plan and stripping all are one step each, and the best plan stays" {
  tab = open_page("Treat the hall")
  line(tab, three)
  tab.click("Show the best plan")
  for _ in 0..2 { tab.click("Use this plan") }
  expect counts(tab) == "74, 16, 0"
  tab.click("Undo")
  expect lined(tab) == three and budget(tab) == "Budget 12 m, with 11.0 m used"
  expect tab.texts(css(".best tbody tr")) == ["Best 11.7 m 74 16 0", "Yours 11.0 m 69 21 0"]

  tab.click("Strip all")
  expect lined(tab).is_empty()
  tab.click("Undo")
  expect lined(tab) == three
  expect press_undo(tab) == "61, 29, 0" and lined(tab) == ["Rear wall, low", "Dome facet 6"]
}

test "stripping a surface is a step, and a step that was undone never comes back" {
  tab = open_page("Treat the hall")
  line(tab, ["Rear wall, low", "Dome facet 6"])
  tab.click("Strip Rear wall, low")
  expect press_undo(tab) == "61, 29, 0"
  line(tab, ["Lower gallery, front"])
  expect counts(tab) == "70, 20, 0"
  expect press_undo(tab) == "61, 29, 0"
  expect press_undo(tab) == "46, 44, 0"
}

test "lining that's refused isn't a step" {
  tab = open_page("Treat the hall")
  line(tab, three + ["Lower gallery, front"])
  expect lined(tab) == three and press_undo(tab) == "61, 29, 0"
}

test "Undo leaves the people, the budget and the drill alone, and a reload forgets its steps" {
  tab = open_page("Treat the hall")
  line(tab, ["Rear wall, low", "Dome facet 6"])
  tab.type("Budget", "20")
  put(tab, "Speaker", on_floor(45))
  put(tab, "Listener", on_floor(100))
  tab.click("Drill")
  finish_opening(tab)
  progress = tab.stored(:local, "progress")
  tab.click("Treat the hall")
  expect counts(tab) == "25, 60, 5"

  expect press_undo(tab) == "20, 65, 5" and budget(tab) == "Budget 20 m, with 3.6 m used"
  expect tab.is_visible("Speaker on the floor, 4.5 m from the qibla wall")
  expect tab.is_visible("Listener on the floor, 10.0 m from the qibla wall")
  expect progress is not none and tab.stored(:local, "progress") == progress
  expect tab.is_enabled("Undo")

  tab.reload()
  tab.click("Treat the hall")
  expect lined(tab) == ["Rear wall, low"] and tab.is_disabled("Undo")
  tab.click("Strip all")
  expect press_undo(tab) == "20, 65, 5" and tab.is_disabled("Undo")
}

data Silent {}

Silent is Loudspeaker {
  fn play(self, _played: [Knock]) -> Bool { true }
}

test "the open hall shows and plays the lining that came back" with Loudspeaker = Silent {} {
  tab = open_page("Treat the hall")
  line(tab, ["Dome facet 5", "Rear wall, low", "Rear half-dome, low"])
  expect press_undo(tab) == "54, 36, 0"
  tab.click("Explore the hall")
  expect tab.texts(css("h2")) == ["4 reflections, 1 echo"]
  expect tab.has_text(css(".lined-count"), "2 surfaces are lined.")
  expect tab.texts(css("tbody .link"))
    == ["Floor", "Qibla wall", "Front half-dome, crown", "Rear half-dome, low"]
  expect tab.texts(css("tbody .delay")) == ["1 ms", "6 ms", "34 ms", "Echo 92 ms"]

  // The lone knock comes 0.8 s before the direct sound.
  tab.click("Listen")
  expect Loudspeaker.play.calls.size == 1
  heard = Loudspeaker.play.calls[0].args.played.map(it => it.seconds.to_fixed(3))
  expect heard.sorted() == ["0.000", "0.800", "0.801", "0.806", "0.834", "0.892"]
}

test "Undo is refused while the budget is too low for it, and keeps its step" {
  tab = open_page("Treat the hall")
  line(tab, three)
  tab.click("Strip all")
  tab.type("Budget", "5")
  saved = tab.stored(:local, "plan")
  expect press_undo(tab) == "31, 59, 0" and budget(tab) == "Budget 5 m, with 0.0 m used"
  expect tab.has_text(css(".toast"), "Undo would put the lining 6.0 m over the budget.")
  expect tab.stored(:local, "plan") == saved

  tab.type("Budget", "11")
  expect press_undo(tab) == "69, 21, 0" and budget(tab) == "Budget 11 m, with 11.0 m used"
  expect press_undo(tab) == "61, 29, 0"
}

test "a window forgets its steps when another changes the lining, and only then" {
  (first, second) = (open_page("Treat the hall"), open_page("Treat the hall"))
  line(first, ["Rear wall, low"])
  put(second, "Speaker", on_floor(45))
  second.type("Budget", "20")
  expect first.is_enabled("Undo") and second.is_disabled("Undo")
  line(second, ["Dome facet 6"])
  expect first.is_disabled("Undo")
  second.click("Undo")
  for tab in [first, second] {
    expect counts(tab) == "20, 65, 5" and tab.is_disabled("Undo")
  }
}

test "Undo in a window that missed another's change never overwrites that" {
  tab = open_page("Treat the hall")
  line(tab, ["Rear wall, low"])
  start = `{"speaker":{"level":"floor","x":45},"budget":20,"lining":{"names":`
  (missed, left) = each((`["Rear wall, low"]`, `[]`), (`["Dome facet 6"]`, `["Dome facet 6"]`))
  tab.store(:local, "plan", start + missed + "}}", is_heard: false)
  tab.click("Undo")
  expect tab.stored(:local, "plan") == start + left + "}}" and tab.is_disabled("Undo")
}

test "Undo works when nothing can be saved" {
  tab = open_page("Treat the hall")
  line(tab, ["Rear wall, low"])
  tab.set_storage_full(true)
  line(tab, ["Dome facet 6", "Dome facet 5"])
  for expected in ["61, 29, 0", "46, 44, 0", "31, 59, 0"] { expect press_undo(tab) == expected }
}

test "Undo and Strip all fit side by side" {
  tab = open_page("Treat the hall")
  (width, height) = each((1280, 800), (360, 700))
  tab.resize(width, height)
  line(tab, three)
  (left, right) = (tab.bounding_box("Undo"), tab.bounding_box("Strip all"))
  expect left.y == right.y and 0.0 < right.x - (left.x + left.width) <= 16.0
  expect left.x >= 0.0 and right.x + right.width <= F64(width)
  expect not tab.overflows_horizontally(css("html, .budgeting"))
}
