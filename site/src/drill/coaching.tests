import test_tabs { BrowserTab, css, open_tab }
import ../helpers { current_round, mark_truly, open_page, play_perfectly, rank, true_order }
import ../rules/coach { Coach }
import ../rules/progress { Progress }
import ../rules/round { Letter, opening }

with test_tabs

fn standings(tab: BrowserTab) -> List<Text> { tab.texts(css(".standings dd")) }

// She's right about everything, except that she marks surfaces that are blocked.
fn play_through_obstacles(tab: BrowserTab) {
  letters = mark_truly(tab)
  for letter in Letter.all {
    if current_round(tab).question(letter).is_blocked() { tab.type("Mark on {letter.label}", "9") }
  }

  tab.click("Check my marks")
  rank(tab, letters)
  tab.click("Check my order")
}

test "ignoring obstacles is noticed the second time, challenged, and then overcome" {
  set_time_limit(120s)
  tab = open_tab("/")
  expect standings(tab) == ["Not tested yet", "Not tested yet", "Not tested yet"]
  play_through_obstacles(tab)
  expect tab.texts(css(".remark"))
    == ["Ignoring obstacles. You marked a bounce that something solid blocks."]
  expect standings(tab)[1] == "Seen once"

  tab.click("Next round")
  expect tab.count(css(".challenge")) == 0
  play_through_obstacles(tab)
  expect tab.has_text(css(".remark"), "That keeps happening") and standings(tab)[1] == "A habit"

  for expected in ["Improving", "Overcome"] {
    tab.click("Next round")
    expect tab.has_text(css(".challenge"), "Challenge: ignoring obstacles.")
    play_perfectly(tab)
    expect tab.is_visible("Blocked") and standings(tab)[1] == expected
    expect tab.count(css(".remark.avoided")) == 1
  }

  tab.click("Next round")
  expect tab.count(css(".challenge")) == 0
}

// Gives each surface a mark, or "No path" for none, and hands the round in with its true order.
fn play_with(tab: BrowserTab, marks: [Int?; 4]) {
  for letter in Letter.all {
    match marks[Int(letter)] {
      some(mark) => tab.type("Mark on {letter.label}", "{mark}")
      none => tab.click("No path for {letter.label}")
    }
  }

  tab.click("Check my marks")
  rank(tab, true_order(tab))
  tab.click("Check my order")
}

// In the opening round, C is blocked and the others have paths.
test "ruling out a path that exists earns no credit for seeing an obstacle" {
  tab = open_tab("/")
  play_with(tab, each([none; 4], [some(40), some(16), none, none]))
  expect standings(tab)[1] == "Not tested yet"
}

test "ruling out just the blocked surface earns that credit, even if every mark is wrong" {
  tab = open_tab("/")
  play_with(tab, [some(1), some(1), none, some(1)])
  expect standings(tab)[1] == "No sign of it"
  expect helpers.saved_progress(tab).scores.map(it => it.right_marks) == [1]
}

test "marking the blocked surface shows the habit, even if every path is ruled out" {
  tab = open_tab("/")
  play_with(tab, [none, none, some(10), none])
  expect standings(tab)[1] == "Seen once"
}

test "ruling out everything neither overcomes ignoring obstacles nor sets her back" {
  set_time_limit(120s)
  coach = Coach { obstacles: :noticed }
  saved = Progress { coach, rounds_played: 2, last_seating: opening().seating }
  tab = open_page("Drill", progress: saved)
  rounds = [
    (false, "A habit"), (false, "A habit"), (true, "Improving"), (false, "Improving"),
    (true, "Overcome"),
  ]

  for (is_right, expected) in rounds {
    expect tab.has_text(css(".challenge"), "Challenge: ignoring obstacles.")
    if is_right { play_perfectly(tab) } else { play_with(tab, [none; 4]) }
    expect standings(tab)[1] == expected
    expect tab.texts(css(".remark b")).has("Ignoring obstacles.") == is_right
    tab.click("Next round")
  }

  expect tab.count(css(".challenge")) == 0
}

test "marks in the middle of each surface, and an order by the way out, are both remarked on" {
  tab = open_tab("/")
  tab.type("Mark on A", "22")
  tab.type("Mark on B", "19")
  tab.click("No path for C")
  tab.type("Mark on D", "161")
  tab.click("Check my marks")
  rank(tab, "ADB")
  tab.click("Check my order")
  expect tab.texts(css(".remark b")) == ["Picking the midpoint.", "Counting half the journey."]
  expect standings(tab) == ["Seen once", "No sign of it", "Seen once"]

  tab.reload()
  expect standings(tab) == ["Seen once", "No sign of it", "Seen once"]
}

// Plays the opening round with these marks on A, B and D, and is right about the rest. The true
// bounces are at 39, 16 and 150. The midpoints are at 22 and 44, 19 and 4, and 161 and 82.
fn opening_marked(marks: (Int, Int, Int)) -> BrowserTab {
  tab = open_tab("/")
  tab.type("Mark on A", "{marks.0}")
  tab.type("Mark on B", "{marks.1}")
  tab.click("No path for C")
  tab.type("Mark on D", "{marks.2}")
  tab.click("Check my marks")
  rank(tab, "DAB")
  tab.click("Check my order")
  tab
}

test "a near miss isn't blamed on the midpoint" {
  // In all, these are 11, 25 and 62 from the bounces, and 24, 22 and 31 from the midpoints.
  tab = opening_marked(each((39, 27, 150), (39, 16, 175), (22, 19, 192)))
  expect tab.count(css(".remark")) == 0 and standings(tab)[0] == "Not tested yet"
}

test "marks that are less than half as far from the midpoints as from the bounces are remarked on" {
  // In all, these are 85 and 61 from the bounces, and 0 and 30 from the midpoints.
  tab = opening_marked(each((44, 4, 82), (22, 19, 191)))
  expect standings(tab)[0] == "Seen once"
  expect tab.texts(css(".remark")) == [
    "Picking the midpoint. Your marks were much nearer the midpoints than the true bounces. The bounce is nearer to whoever is closer to the surface.",
  ]
}

test "a round that's finished in one tab can't be handed in again from another" {
  (first, second) = (open_tab("/"), open_tab("/"))
  helpers.mark_opening(second)
  second.click("Check my marks")
  first.click("Check my order")
  first.click("Next round")
  expect second.screen() == first.screen()
}

test "saved progress that makes no sense gives the opening round" {
  tab = open_tab("/")
  seating = `{"speaker":{"level":"minbar","x":400},"listener":{"level":"floor","x":100}}`
  tab.store(:local, "progress", "\{\"last_seating\":{seating}}")
  tab.reload()
  expect tab.attribute(css(".listener"), "transform") == some("translate(230,-11)")
}
