import json
import random
import test_tabs { BrowserTab, css, open_blank_tab, open_tab }
import ../helpers { after_opening, mark_opening, open_page, order, play_perfectly, rank }
import ../rules/progress { Score }
import ../rules/round { opening }

with test_tabs

// Checks the opening round's marks, with one on the blocked surface.
fn mark_through_the_gallery(tab: BrowserTab) {
  mark_opening(tab)
  tab.type("Mark on C", "10")
  tab.click("Check my marks")
}

test "a reload doesn't take back marks that have been checked" {
  tab = open_tab("/")
  mark_through_the_gallery(tab)
  tab.reload()
  expect tab.texts(css("h2")) == ["Which arrives first?"] and tab.is_visible("3 of 4")
  tab.click("Check my order")
  expect tab.texts(css(".standings dd"))[1] == "Seen once"
}

// Her marks or their verdicts, her order, and the step that she's at.
fn work_shown(tab: BrowserTab) -> List<Text> { tab.texts(css("h2, .title")) }

fn expect_work_is_kept(tab: BrowserTab) {
  before = work_shown(tab)
  tab.reload()
  expect work_shown(tab) == before
}

test "whatever marks she has made are still there after a reload" {
  set_time_limit(120s)
  seed = each(0..12)
  tab = open_page("Drill", progress: after_opening(seed))
  var rng = random.new(seed)
  for _ in 0..6 {
    letter = Letter.all[rng.below(4)]
    if rng.below(2) == 0 {
      tab.type("Mark on {letter.label}", "{rng.below(30) + 1}")
    } else {
      tab.click("No path for {letter.label}")
    }

    expect_work_is_kept(tab)
  }

  for letter in Letter.all {
    if tab.has_text(css(".surface-card.tone-{letter.name}"), "Not marked") {
      tab.click("No path for {letter.label}")
    }
  }

  tab.click("Check my marks")
  expect_work_is_kept(tab)
}

test "whatever order she has made is still there after a reload" {
  set_time_limit(120s)
  tab = open_tab("/")
  mark_through_the_gallery(tab)
  rank(tab, each("ABD", "ADB", "BAD", "BDA", "DAB", "DBA"))
  expect_work_is_kept(tab)
}

test "two tabs share the work on a round" {
  (first, second) = (open_tab("/"), open_tab("/"))
  first.type("Mark on A", "40")
  second.click("No path for C")
  expect first.is_visible("Still to answer: B and D.") and work_shown(first) == work_shown(second)
}

test "a round can be played when nothing can be saved" {
  tab = open_tab("/")
  tab.set_storage_full(true)
  mark_through_the_gallery(tab)
  expect tab.is_visible("3 of 4")
  tab.click("Check my order")
  tab.click("Next round")
  expect tab.is_visible("Round 2 of 8")
}

test "a tab that slept while its round was finished elsewhere can't hand it in again" {
  (asleep, awake) = (open_tab("/"), open_tab("/", browser: "another"))
  mark_through_the_gallery(asleep)
  mark_through_the_gallery(awake)
  awake.click("Check my order")
  asleep.store(:local, "progress", awake.stored(:local, "progress"), is_heard: false)
  asleep.click("Check my order")
  expect asleep.texts(css(".standings dd"))[1] == "Seen once"
  expect asleep.is_visible("Round 2 of 8") and asleep.count(css(".ray")) == 0
}

fn scores(count: Size) -> List<Score> {
  List.filled(count, Score { right_marks: 2, is_ranked_right: true, echo_sources: [] })
}

test "at any step, a tab that has missed a save leaves it alone, and catches up" {
  older = Progress { scores: scores(7), rounds_played: 7 }
  tab = open_page("Drill", progress: older, browser: "asleep")
  mark_opening(tab)
  for _ in 0..each(0..4) { tab.click(css(".panel .primary")) }

  // Meanwhile she has finished that set, got into the next, or had everything forgotten.
  newer = each(
    Progress { scores: scores(8), rounds_played: 8, last_seating: opening().seating },
    Progress { scores: scores(3), rounds_played: 11, last_seating: opening().seating },
    Progress {},
  )
  tab.store(:local, "progress", json.encode(newer), is_heard: false)
  tab.click(css(".panel .primary"))
  expect tab.stored(:local, "progress") == json.encode(newer)
  expect tab.screen() == open_page("Drill", progress: newer, browser: "awake").screen()
}

// These two tests give the saved text itself, so that they fail if its form changes.
fn open_saved_text(progress: Str) -> BrowserTab {
  tab = open_blank_tab()
  tab.store(:local, "progress", progress)
  tab.visit("/")
  tab
}

test "a round that was saved with its marks checked is taken up at its order" {
  tab = open_saved_text(
    `{"coach":{"midpoint":"untested","obstacles":"untested","half_journey":"untested"},"scores":[],"rounds_played":0,"seed":0,"draft":{"seating":{"speaker":{"level":"minbar","x":10},"listener":{"level":"floor","x":230}},"surfaces":["Front half-dome, crown","Dome facet 5","Rear half-dome, low","Floor"],"answers":[{"spot":22},{"spot":18},{"spot":17},{"spot":161}],"order":["a","d","b"],"are_marks_checked":true}}`
  )
  expect tab.texts(css("h2")) == ["Which arrives first?"]
  expect tab.is_visible("1 of 4") and order(tab) == "ADB"
  expect tab.texts(css(".tone-a .verdict, .tone-d .verdict"))
    == ["Your mark was 1.7 m off", "Your mark was 1.1 m off"]

  tab.click("Check my order")
  expect tab.has_text(css(".finding"), "You put A before D, but it arrives 32 ms later.")
  expect tab.texts(css(".standings dd")) == ["Seen once", "Seen once", "Seen once"]
}

test "a saved seed and a noticed habit give the same challenge as ever" {
  tab = open_saved_text(
    `{"coach":{"midpoint":"clear","obstacles":"noticed","half_journey":"clear"},"scores":[],"rounds_played":8,"last_seating":{"speaker":{"level":"minbar","x":10},"listener":{"level":"floor","x":230}},"seed":7}`
  )
  expect tab.has_text(css(".challenge"), "Challenge: ignoring obstacles.")
  expect tab.attribute(css(".speaker"), "transform") == some("translate(185,-46)")
  expect tab.attribute(css(".listener"), "transform") == some("translate(320,-89)")
  expect tab.texts(css(".title")).map(it => it.replace(" Not marked", ""))
    == ["Qibla wall", "Rear half-dome, crown", "Rear half-dome, low", "Floor"]

  play_perfectly(tab)
  expect tab.texts(css(".cards .letter")) == ["B", "C", "A", "D"]
  expect tab.texts(css(".delay b")) == ["23 ms", "24 ms", "106 ms"]
  expect tab.texts(css(".tone-d small")) == ["Blocked"]
  expect tab.texts(css(".finding")) == [
    "B and C are too close to tell apart, so either order counts. A is late enough to be an echo.",
  ]
  expect tab.texts(css(".standings dd"))[1] == "Improving"
}
