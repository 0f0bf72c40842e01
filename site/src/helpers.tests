// Steps that the page tests share.
import test_tabs { BrowserTab, css }

// Moves the pointer to a place in the hall, given in decimetres from the foot of the qibla wall.
pub fn point_to(tab: BrowserTab, x: Int, y: Int) { tab.point_at(css(".stage"), F64(x), F64(-y)) }

pub fn tap(tab: BrowserTab, x: Int, y: Int) {
  point_to(tab, x, y)
  tab.pointer_down()
  tab.pointer_up()
}

// Gives the opening round's true marks.
pub fn mark_opening(tab: BrowserTab) {
  tab.type("Mark on A", "40")
  tab.type("Mark on B", "16")
  tab.click("No path for C")
  tab.type("Mark on D", "150")
}

pub fn order(tab: BrowserTab) -> Text { tab.texts(css(".ranked .letter")).join("") }

// Puts the reflections in order with the keyboard.
pub fn rank(tab: BrowserTab, letters: Str) {
  for place, letter in letters.bytes {
    now = order(tab).find(letter) else panic("that letter isn't in the list")
    if now == place { continue }
    tab.press_in("Move {Char(letter)}", "space")
    for _ in place..now { tab.press("up") }
    tab.press("space")
  }

  expect order(tab) == letters
}

// Goes through the opening round with true marks, and leaves the order as it was dealt.
pub fn finish_opening(tab: BrowserTab) {
  mark_opening(tab)
  tab.click("Check my marks")
  tab.click("Check my order")
}
