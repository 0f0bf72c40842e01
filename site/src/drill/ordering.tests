// The opening round's figures were worked out separately. A bounces at (85.47, 154.59) and is 33 ms
// late, B at (214.22, 231.91) and 80 ms, and D at (187.54, 0) and 1 ms. A gallery blocks C.
import test_tabs { BrowserTab, css, open_tab, wait }
import ../rules/progress { Progress }
import ../rules/round { Round, delays, opening }
import ../helpers { mark_opening, open_page, order, rank }

with test_tabs

test "marks can't be checked until all four are given, and no path is drawn until then" {
  tab = open_tab("/")
  mark_opening(tab)
  tab.click("No path for C")
  expect tab.is_disabled("Check my marks") and tab.count(css(".ray")) == 0
  tab.click("No path for C")
  tab.click("Check my marks")
  expect tab.is_focused(css("h2", text: "Which arrives first?"))
  expect tab.count(css(".ray")) == 3
  expect tab.attribute(css(".tone-a .ray"), "points") == some("10,-46 85.47,-154.59 230,-11")
  expect tab.attribute(css(".tone-b .ray"), "points") == some("10,-46 214.22,-231.91 230,-11")
  expect tab.attribute(css(".tone-d .ray"), "points") == some("10,-46 187.54,0 230,-11")
  expect tab.is_visible("4 of 4")
}

test "each kind of wrong answer is named" {
  tab = open_tab("/")
  tab.click("No path for A")
  tab.type("Mark on B", "16")
  tab.type("Mark on C", "10")
  tab.type("Mark on D", "82")
  tab.click("Check my marks")
  expect tab.texts(css(".verdict")) == [
    "You ruled this out, but it has a path",
    "Your mark was on target",
    "Your mark was 6.8 m off",
    "You marked this, but there's no path",
  ]
  expect tab.is_visible("1 of 4") and tab.count(css(".verdict.right")) == 1
  expect tab.is_visible("On the way back, the sound would hit the upper gallery.")
}

test "marks can't be moved once they've been checked" {
  tab = open_tab("/")
  mark_opening(tab)
  tab.click("Check my marks")
  helpers.tap(tab, 100, 0)
  expect tab.attribute(css(".tone-d .mark"), "transform") == some("translate(188,0)")
}

test "the true order is accepted" {
  tab = open_tab("/")
  mark_opening(tab)
  tab.click("Check my marks")
  rank(tab, "DAB")
  tab.click("Check my order")
  expect tab.is_visible("That's the right order")
  expect tab.texts(css(".finding")) == ["B is late enough to be an echo."]
}

test "a wrong order is told which pair was the wrong way round" {
  tab = open_tab("/")
  mark_opening(tab)
  tab.click("Check my marks")
  tab.drag("Move B", "Move A")
  wait(1s)
  expect order(tab) == "BAD"
  tab.click("Check my order")
  expect tab.is_visible("Not quite that order")
  expect tab.has_text(css(".finding"), "You put B before A, but it arrives 47 ms later.")
}

test "a row that's still lifted is handed in where it's shown" {
  tab = open_tab("/")
  mark_opening(tab)
  tab.click("Check my marks")
  tab.press_in("Move D", "space")
  tab.press("up")
  tab.press("up")
  wait(1s)
  expect tab.bounding_box("Move D").y < tab.bounding_box("Move A").y
  tab.click("Check my order")
  expect tab.texts(css("h2")) == ["That's the right order"]
}

// The letters from the top of the screen down, which a lifted row can make differ from the markup.
fn order_on_screen(tab: BrowserTab) -> Text {
  wait(1s)
  tab.texts(css(".ranked .letter")).sorted_by(it => tab.bounding_box("Move {it}").y).join("")
}

table finding(letters: Str) -> Str {
  "DAB" => "B is late enough"
  "ABD" => "You put A before D"
  "BAD" => "You put B before A"
  else  => panic("these moves don't give that order")
}

test "however a row is moved and left, the order that's marked is the one on the screen" {
  set_time_limit(120s)
  tab = open_tab("/")
  mark_opening(tab)
  tab.click("Check my marks")
  letter = each("D", "B")
  if each(true, false) {
    tab.press_in("Move {letter}", "space")
  } else {
    tab.click("Move {letter}")
  }

  for _ in 0..2 { tab.press("up") }
  if each(some("space"), some("escape"), some("tab"), none) is some(last) { tab.press(last) }
  shown = order_on_screen(tab)
  tab.click("Check my order")
  expect tab.texts(css(".finding"))[0].starts_with(finding(shown))
}

test "a double click on one step's button doesn't finish the next step too" {
  tab = open_tab("/")
  mark_opening(tab)
  tab.double_click("Check my marks")
  expect tab.is_visible("Which arrives first?")
}

test "the next round moves both people and starts clean, and a reload comes back to it" {
  tab = open_tab("/")
  mark_opening(tab)
  tab.click("Check my marks")
  tab.click("Check my order")
  tab.click("Next round")
  expect tab.attribute(css(".speaker"), "transform") != some("translate(10,-46)")
  expect tab.attribute(css(".listener"), "transform") != some("translate(230,-11)")
  expect tab.is_visible("Still to answer: A, B, C and D.") and tab.count(css(".ray, .mark")) == 0

  before = tab.screen()
  tab.reload()
  expect tab.screen() == before
}

test "people who answer alike don't all get the same next round" {
  var screens = Set<Text>()
  for browser in ["one", "two", "three", "four"] {
    tab = open_tab("/", browser: browser)
    helpers.finish_opening(tab)
    tab.click("Next round")
    screens.add(tab.screen())
  }

  expect screens.size > 1
}

// Progress that leads to the first planned round that suits.
fn before_round_where(suits: fn(Round) -> Bool) -> Progress {
  for seed in 0..100 {
    saved = Progress { rounds_played: 3, last_seating: opening().seating, seed }
    if suits(saved.next_round()) { return saved }
  }

  panic("no round suits")
}

test "a surface whose bounce would be past its end is ruled out for that reason" {
  saved = before_round_where(round => round.questions.any(it => it.outcome is :beyond_end(_)))
  tab = open_page("Drill", progress: saved)
  letters = helpers.mark_truly(tab)
  tab.click("Check my marks")
  expect tab.texts(css(".silent .verdict")) == ["You were right that there's no path"]
  expect tab.texts(css(".why")) == ["The angles would only be equal past the end of this surface."]
  rank(tab, letters)
  tab.click("Check my order")
  expect tab.is_visible("The bounce would be past its end") and not tab.is_visible("Blocked")
}

test "two arrivals that are too close to tell apart are accepted either way" {
  is_swapped = each(false, true)

  // Its last two arrivals are 1 to 5 ms apart.
  saved = before_round_where(it => delays(it.earliest_first()) is [.., a, b] and 1 <= b - a <= 5)
  tab = open_page("Drill", progress: saved)
  var letters = helpers.mark_truly(tab).into_bytes()
  if is_swapped { letters.swap(letters.size - 2, letters.size - 1) }
  tab.click("Check my marks")
  rank(tab, letters.utf8_lossy())
  tab.click("Check my order")
  expect tab.is_visible("That's the right order")
  expect tab.has_text(css(".finding"), "are too close to tell apart, so either order counts.")
}

test "the equal angles are drawn between the surface and each half of the path" {
  tab = open_tab("/")
  mark_opening(tab)
  tab.click("Check my marks")

  // On the floor, both are 14.5°, and each wedge has a radius of 10.
  expect tab.attribute(css(".tone-d .angles"), "d")
    == some("M 0 0 L 10,0 A 10 10 0 0 0 9.68,-2.51 Z M 0 0 L -9.68,-2.51 A 10 10 0 0 0 -10,0 Z ")
}

test "arrows point from the speaker to the listener, and only a silent surface is ruled out" {
  tab = open_tab("/")
  mark_opening(tab)
  tab.click("Check my marks")
  expect tab.count(css(`.tone-d .arrow[transform="rotate(14.5)"]`)) == 1
  expect tab.count(css(`.tone-d .arrow[transform="rotate(-14.5)"]`)) == 1
  expect tab.texts(css(".ruled-out text")) == ["C"]
}
