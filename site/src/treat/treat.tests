import test_tabs { BrowserTab, css, open_tab, wait }
import ../helpers { finish_opening, open_page, put }
import ../rules/place_helpers { on_floor }
import ./treat_helpers { budget, counts, line, lined, seat }

with test_tabs

const cure: List<Text> = ["Dome facet 5", "Rear wall, low", "Rear half-dome, low"]

test "the open hall leaves out what's lined, and says why its chosen surface has no mirror" {
  tab = open_page("Explore the hall")
  tab.click("Dome facet 5")
  expect tab.count(css(".image")) == 1
  tab.click("Treat the hall")
  line(tab, cure)
  expect counts(tab) == "62, 28, 0" and tab.count(css("{seat(215, 0)} .clear")) == 1
  expect tab.is_visible("The listener's place is clear.") and tab.count(css(".ray")) == 3

  tab.click("Explore the hall")
  expect tab.texts(css("h2")) == ["3 reflections, 0 echoes"]
  expect tab.has_text(css(".lined-count"), "3 surfaces are lined.")
  expect tab.texts(css("tbody tr"))
    == ["Floor 21.3 m 1 ms", "Qibla wall 22.8 m 6 ms", "Front half-dome, crown 32.6 m 34 ms"]
  expect tab.count(css(".ray")) == 3 and tab.count(css(".lining")) == 3
  expect tab.count(css(".image, .mirrored-hall, .sight-line")) == 0
  expect tab.has_text(css("figcaption"), "Dome facet 5. This surface is lined")
  tab.click("Slow motion")
  wait(300ms)
  expect tab.count(css(".pulse")) == 3

  tab.click("Treat the hall")
  tab.click("Strip Dome facet 5")
  tab.click("Explore the hall")
  expect tab.count(css(".image")) == 1
}

test "the drill always uses the bare hall" {
  tab = open_page("Treat the hall")
  line(tab, cure)
  tab.click("Drill")
  finish_opening(tab)
  expect tab.has_text(css("button.tone-b"), "Dome facet 5")
  expect tab.texts(css("button.tone-b .delay")) == ["Echo 80 ms"]
  expect tab.count(css(".tone-b .ray")) == 1 and tab.count(css(".lining")) == 0
}

// Plays a round of the drill, and then makes a plan.
fn open_with_plan() -> BrowserTab {
  tab = open_tab("/")
  finish_opening(tab)
  tab.click("Next round")
  progress = tab.stored(:local, "progress")
  tab.click("Treat the hall")
  line(tab, ["Rear wall, low"])
  tab.type("Budget", "5")
  put(tab, "Speaker", on_floor(45))
  expect tab.stored(:local, "progress") == progress
  tab
}

fn expect_plan_is_kept(tab: BrowserTab) {
  tab.click("Treat the hall")
  expect lined(tab) == ["Rear wall, low"] and budget(tab) == "Budget 5 m, with 3.6 m used"
  expect tab.is_visible("Speaker on the floor, 4.5 m from the qibla wall")
  expect counts(tab) == "20, 65, 5"
}

test "the plan survives a reload, the rest of a set, and forgetting her progress" {
  set_time_limit(180s)
  tab = open_with_plan()
  tab.reload()
  expect tab.is_visible("Round 2 of 8")
  expect_plan_is_kept(tab)

  tab.click("Drill")
  for _ in 2..=8 {
    for letter in ["A", "B", "C", "D"] { tab.click("No path for {letter}") }
    for _ in 0..3 { tab.click(css(".panel .primary")) }
  }

  tab.click("Forget my progress")
  tab.click("Forget it")
  expect tab.is_visible("Round 1 of 8")
  expect_plan_is_kept(tab)
  tab.reload()
  expect_plan_is_kept(tab)
}

test "a saved plan that's over its budget or damaged gives a bare hall, and spares the drill" {
  set_time_limit(120s)
  tab = open_with_plan()
  saved = tab.stored(:local, "plan") else panic("the plan wasn't saved")
  (from, to) = each((`"budget":5`, `"budget":3`), ("Rear wall", "No wall"), ("}", ""))
  tab.store(:local, "plan", saved.replace(from, to), is_heard: false)
  tab.reload()
  expect tab.is_visible("Round 2 of 8")
  tab.click("Treat the hall")
  expect budget(tab) == "Budget 12 m, with 0.0 m used" and counts(tab) == "31, 59, 0"
}

test "damaged progress spares the plan" {
  tab = open_with_plan()
  tab.store(:local, "progress", "damaged", is_heard: false)
  tab.reload()
  expect tab.is_visible("Round 1 of 8")
  expect_plan_is_kept(tab)
}

test "two windows follow each other's changes" {
  (first, second) = (open_page("Treat the hall"), open_page("Treat the hall"))
  line(first, ["Rear wall, low"])
  second.type("Budget", "5")
  put(first, "Speaker", on_floor(45))
  for tab in [first, second, open_tab("/")] { expect_plan_is_kept(tab) }
}

test "a window that missed another's change still saves its own, which is the latest" {
  tab = open_page("Treat the hall")
  line(tab, ["Rear wall, low"])
  tab.type("Budget", "5")
  missed = `{"speaker":{"level":"floor","x":100},"budget":0,"lining":{"names":[]}}`
  tab.store(:local, "plan", missed, is_heard: false)
  put(tab, "Speaker", on_floor(45))
  tab.reload()
  expect_plan_is_kept(tab)
}

test "the hall can be treated when nothing can be saved" {
  tab = open_page("Treat the hall")
  tab.set_storage_full(true)
  line(tab, ["Rear wall, low"])
  tab.type("Budget", "5")
  put(tab, "Speaker", on_floor(45))
  expect_plan_is_kept(tab)
}

test "a chosen surface that's lined dims no path, and stays dismissed once it's stripped" {
  tab = open_page("Explore the hall")
  tab.click("Dome facet 5")
  expect tab.count(css(".aside .ray")) == 5
  tab.click("Treat the hall")
  line(tab, ["Dome facet 5"])
  tab.click("Explore the hall")
  expect tab.texts(css("h2")) == ["5 reflections, 2 echoes"]
  expect tab.count(css(".ray")) == 5 and tab.count(css(".aside")) == 0
  expect tab.has_text(css("figcaption"), "Dome facet 5. This surface is lined")
  tab.click("Dismiss")
  expect tab.texts(css("figcaption"))[0].starts_with("Drag the speaker or the listener.")

  tab.click("Treat the hall")
  tab.click("Strip Dome facet 5")
  tab.click("Explore the hall")
  expect tab.texts(css("h2")) == ["6 reflections, 3 echoes"] and tab.count(css(".image")) == 0
}

test "each of the two tabs has its own chosen surface" {
  tab = open_page("Explore the hall")
  tab.click("Rear wall, low")
  tab.click("Treat the hall")
  expect tab.count(css(".picked, .seat.aside, .highlight")) == 0
  tab.click("Dome facet 6")
  expect tab.has_text(css("figcaption"), "reaches 17 places, underlined in gold.")

  tab.click("Explore the hall")
  expect tab.has_text(css("figcaption"), "Rear wall, low. From the mirrored speaker")
  expect tab.has_text(css("figcaption"), "it arrives 84 ms late.")
  tab.click("Hide the mirror")
  tab.click("Treat the hall")
  expect tab.count(css(".picked")) == 17
}

test "a listener who's in the speaker's place has paths in both tabs, but no mark" {
  tab = open_page("Explore the hall")
  put(tab, "Speaker", on_floor(215))
  expect tab.texts(css("tbody tr")) == [
    "Floor 2.7 m 6 ms",
    "Rear wall, low 29.0 m Echo 83 ms",
    "Minbar riser 3 37.8 m Echo 109 ms",
    "Dome facet 3 45.7 m Echo 132 ms",
  ]

  tab.click("Treat the hall")
  expect counts(tab) == "5, 85, 0" and tab.count(css(".ray")) == 4
  expect not tab.has_text(css("figcaption"), "The listener's place")
}
