import test_tabs { css, open_tab }
import ../helpers { finish_opening, open_page }
import ../rules/coach { Coach }
import ../rules/progress { Progress, Score }

with test_tabs

// Seven rounds have gone, with 0, 1, 2, 3, 4, 0 and 1 surfaces right, and three orders. The eighth
// is the opening round, whose echo is from dome facet 5.
fn before_last_round() -> Progress {
  scores = List.filled_by(7, i => Score {
    right_marks: i % 5,
    is_ranked_right: i < 3,
    echo_sources: [if i < 2 { "Dome facet 5" } else { "Rear wall, low" }],
  })

  Progress { scores, coach: Coach { half_journey: :noticed } }
}

test "the eighth round leads to the totals and a map of the echoes, which outlast a reload" {
  tab = open_page("Drill", progress: before_last_round())
  finish_opening(tab)
  expect tab.is_visible("Round 8 of 8")
  tab.click("See how the set went")
  for _ in 0..2 {
    expect tab.texts(css(".totals dd")) == ["15 of 32", "3 of 8"]
    expect tab.count(css(".block.right")) == 15 and tab.count(css(".order-right")) == 3
    expect tab.texts(css(".echo-source text")) == ["5", "3"]
    expect tab.attribute(css(".echo-source:last-of-type .highlight"), "points")
      == some("234,-224 199,-238")
    expect tab.is_visible("The next set will keep challenging you on counting half the journey.")
    tab.reload()
  }
}

test "another set starts its count again, and remembers her habits" {
  tab = open_page("Drill", progress: before_last_round())
  finish_opening(tab)
  tab.click("See how the set went")
  tab.click("Start another set")
  expect tab.is_visible("Round 1 of 8")
  expect tab.has_text(css(".challenge"), "Challenge: counting half the journey.")
}

test "progress is only forgotten once she has confirmed it" {
  tab = open_page("Drill", progress: before_last_round())
  finish_opening(tab)
  tab.click("See how the set went")
  tab.click("Forget my progress")
  tab.click("Cancel")
  expect tab.is_visible("15 of 32")
  tab.click("Forget my progress")
  tab.click("Forget it")
  expect tab.screen() == open_tab("/", browser: "another").screen()
}
