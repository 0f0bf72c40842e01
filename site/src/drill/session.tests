import json
import test_tabs { BrowserTab, css, open_blank_tab, open_tab }
import ../helpers { mark_opening, order, rank }
import ../rules/progress { Score }
import ../rules/round { opening }

with test_tabs

// Checks the opening round's marks, with one on the blocked surface.
fn mark_through_the_gallery(tab: BrowserTab) {
  mark_opening(tab)
  tab.type("Mark on C", "10")
  tab.click("Check my marks")
}

test "a reload doesn't take back marks that have been checked" {
  tab = open_tab("/")
  mark_through_the_gallery(tab)
  tab.reload()
  expect tab.texts(css("h2")) == ["Which arrives first?"] and tab.is_visible("3 of 4")
  tab.click("Check my order")
  expect tab.texts(css(".standings dd"))[1] == "Seen once"
}

type Deed = slide(Letter, u8) | rule_out(Letter)

// Her marks or their verdicts, her order, and the step that she's at.
fn work(tab: BrowserTab) -> List<Text> { tab.texts(css("h2, .title")) }

fn expect_work_is_kept(tab: BrowserTab) {
  before = work(tab)
  tab.reload()
  expect work(tab) == before
}

test "whatever she has done in a round is still there after a reload" (
  seed: u8,
  deeds: [Deed; 4],
  ranks: [u8; 4],
) {
  set_time_limit(120s)
  tab = open_with(Progress { rounds_played: seed, last_seating: opening().seating, seed }, "tab")
  for deed in deeds {
    match deed {
      :slide(letter, spot) => tab.type("Mark on {letter.label}", "{spot % 30 + 1}")
      :rule_out(letter) => tab.click("No path for {letter.label}")
    }

    expect_work_is_kept(tab)
  }

  for letter in Letter.all {
    if tab.has_text(css(".surface-card.tone-{letter.name}"), "Not marked") {
      tab.click("No path for {letter.label}")
    }
  }

  tab.click("Check my marks")
  expect_work_is_kept(tab)
  rank(tab, order(tab).bytes.sorted_by(it => ranks[it - 'A']).utf8_lossy())
  expect_work_is_kept(tab)
}

test "a tab that slept while its round was finished elsewhere can't hand it in again" {
  (asleep, awake) = (open_tab("/"), open_tab("/", browser: "another"))
  mark_through_the_gallery(asleep)
  mark_through_the_gallery(awake)
  awake.click("Check my order")
  asleep.store(:local, "progress", awake.stored(:local, "progress"), is_heard: false)
  asleep.click("Check my order")
  expect asleep.texts(css(".standings dd"))[1] == "Seen once"
  expect asleep.is_visible("Round 2 of 8") and asleep.count(css(".ray")) == 0
}

fn scores(count: Size) -> List<Score> {
  List.filled(count, Score { right_marks: 2, is_ranked_right: true, echo_sources: [] })
}

fn open_with(saved: Progress, browser: Str) -> BrowserTab {
  tab = open_blank_tab(browser: browser)
  tab.store(:local, "progress", json.encode(saved))
  tab.visit("/")
  tab
}

test "at any step, a tab that has missed a save leaves it alone, and catches up" {
  tab = open_with(Progress { scores: scores(7), rounds_played: 7 }, "asleep")
  mark_opening(tab)
  for _ in 0..each(1..4) { tab.click(css(".panel .primary")) }

  // Meanwhile she has finished that set, got into the next, or had everything forgotten.
  newer = each(
    Progress { scores: scores(8), rounds_played: 8, last_seating: opening().seating },
    Progress { scores: scores(3), rounds_played: 11, last_seating: opening().seating },
    Progress {},
  )
  tab.store(:local, "progress", json.encode(newer), is_heard: false)
  tab.click(css(".panel .primary"))
  expect tab.stored(:local, "progress") == json.encode(newer)
  expect tab.screen() == open_with(newer, "awake").screen()
}
