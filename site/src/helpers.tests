// Helpers that the page tests share.
import json
import test_tabs { BrowserTab, css, open_blank_tab, wait }
import ./drill/marking { as_seen }
import ./rules/hall
import ./rules/progress { Progress }
import ./rules/round { Letter, Round, opening }
import ./rules/seating { Place }
import ./rules/treatment/helpers { lining_of }
import ./rules/treatment/plan { Plan }

pub type Tool = mouse | finger

// Opens the page, and goes to the mode that has this label. The window is otherwise 1280 by 800 px.
// Surfaces that are `lined` come out of a budget of 50 m. A picture that `is_still` doesn't glide.
pub fn open_page(
  mode: Str,
  tool: Tool = :mouse,
  window: (Int, Int)? = none,
  is_still: Bool = false,
  progress: Progress? = none,
  lined: List<Text>? = none,
  browser: Str = "tab",
) -> BrowserTab {
  tab = open_blank_tab(browser: browser)
  if tool == :finger { tab.add_touch_screen() }
  if window is some((width, height)) { tab.resize(width, height) }
  if is_still { tab.set_reduced_motion(true) }
  if progress is some(saved) { tab.store(:local, "progress", json.encode(saved)) }
  if lined is some(names) { tab.store(:local, "plan", json.encode(plan_lining(names))) }
  tab.visit("/")
  if mode != "Drill" { tab.click(mode) }
  tab
}

fn plan_lining(names: [Text]) -> Plan {
  var saved = Plan()
  saved.set_budget(50)
  saved.replace_lining(lining_of(names)) catch _ { panic("that's over any budget") }
  saved
}

// Progress whose next round moves on from the opening one's places. Each seed has its own round.
pub fn after_opening(seed: Size) -> Progress {
  Progress { rounds_played: seed, last_seating: opening().seating, seed }
}

// How far down the page is scrolled, in pixels.
pub fn scrolled(tab: BrowserTab) -> F64 { -tab.bounding_box(css("html")).y }

// Turns the wheel until the target is this many pixels down the window, or the page ends.
pub fn scroll_until(tab: BrowserTab, target: Str, y: F64) {
  tab.hover(target)
  tab.scroll_by(target, 0.0, tab.bounding_box(target).y - y)
  wait(1s)
}

pub fn put(tab: BrowserTab, person: Str, place: Place) {
  tab.type(person, "{seating.places.find(place) else panic("nobody can be there")}")
}

// A point of an element, which a pointer can be aimed at.
pub data PagePoint { target: Text, x: F64, y: F64 }

// A place in the hall, given in decimetres from the foot of the qibla wall. Aiming at it first
// scrolls a phone's page back to the top.
pub fn in_hall(x: Int, y: Int) -> PagePoint {
  PagePoint { target: css(".stage"), x: F64(x), y: F64(-y) }
}

// The point of the page at which that place is drawn now. Aiming at this scrolls nothing.
pub fn on_page(tab: BrowserTab, x: Int, y: Int) -> PagePoint {
  air = tab.bounding_box(css(".air"))
  scale = air.width / F64(hall.width)
  in_window(tab, air.x + F64(x) * scale, air.y + air.height - F64(y) * scale)
}

pub fn middle_of(tab: BrowserTab, target: Str) -> PagePoint {
  box = tab.bounding_box(target)
  in_window(tab, box.x + box.width / 2.0, box.y + box.height / 2.0)
}

fn in_window(tab: BrowserTab, x: F64, y: F64) -> PagePoint {
  PagePoint { target: css("html"), x, y: y + scrolled(tab) }
}

pub fn point_to(tab: BrowserTab, point: PagePoint) { tab.point_at(point.target, point.x, point.y) }

// Presses at the first of these points, moves through the others, and lets go.
pub fn stroke(tab: BrowserTab, tool: Tool, points: [PagePoint]) {
  for at, point in points {
    if tool == :mouse {
      point_to(tab, point)
      if at == 0 { tab.pointer_down() }
    } else if at == 0 {
      tab.finger_down(point.target, point.x, point.y)
    } else {
      tab.finger_move(point.target, point.x, point.y)
    }
  }

  if tool == :mouse { tab.pointer_up() } else { tab.finger_up() }
}

pub fn tap(tab: BrowserTab, x: Int, y: Int) { stroke(tab, :mouse, [in_hall(x, y)]) }

// Whether an explanation that has these words is wholly in a window of this height, with nothing
// over it.
pub fn can_read(tab: BrowserTab, words: Str, height: Int) -> Bool {
  covers = tab.bounding_boxes(css(".stage, .has-bar, .panel .primary"))
  tab.bounding_boxes(css(".in-caption, .under-rows", showing: words)).any(box => {
    0.0 <= box.y and box.y + box.height <= F64(height) and not covers.any(it => it.overlaps(box))
  })
}

// Gives the opening round's true marks.
pub fn mark_opening(tab: BrowserTab) {
  tab.type("Mark on A", "40")
  tab.type("Mark on B", "16")
  tab.click("No path for C")
  tab.type("Mark on D", "150")
}

pub fn order(tab: BrowserTab) -> Text { tab.texts(css(".ranked .letter")).join("") }

// Puts the reflections in order with the keyboard.
pub fn rank(tab: BrowserTab, letters: Str) {
  for place, letter in letters.bytes {
    now = order(tab).find(letter) else panic("that letter isn't in the list")
    if now == place { continue }
    tab.press_in("Move {Char(letter)}", "space")
    for _ in place..now { tab.press("up") }
    tab.press("space")
  }

  expect order(tab) == letters
}

// Goes through the opening round with true marks, and leaves the order as it was dealt.
pub fn finish_opening(tab: BrowserTab) {
  mark_opening(tab)
  tab.click("Check my marks")
  tab.click("Check my order")
}

pub fn saved_progress(tab: BrowserTab) -> Progress {
  saved = tab.stored(:local, "progress") else return Progress {}
  json.try_decode<Progress>(saved) else panic("the progress can't be read")
}

// The round that the page is showing, rebuilt from what it has saved.
pub fn current_round(tab: BrowserTab) -> Round { saved_progress(tab).next_round() }

pub fn true_order(tab: BrowserTab) -> Text {
  current_round(tab).earliest_first().map(it => Text(it.letter.label)).join("")
}

// Marks the round truly, and returns its letters in their true order.
pub fn mark_truly(tab: BrowserTab) -> Text {
  round = current_round(tab)
  for letter in Letter.all {
    question = round.question(letter)
    if question.true_spot() is some(spot) {
      tab.type("Mark on {letter.label}", "{as_seen(question.surface.edge, spot)}")
    } else {
      tab.click("No path for {letter.label}")
    }
  }

  true_order(tab)
}

pub fn play_perfectly(tab: BrowserTab) {
  letters = mark_truly(tab)
  tab.click("Check my marks")
  rank(tab, letters)
  tab.click("Check my order")
}
