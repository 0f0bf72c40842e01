import test_tabs { BrowserTab, css, open_tab, wait }
import ../helpers { finish_opening, open_page, put }
import ../rules/place_helpers { on_floor }

with test_tabs

test "the pulses arrive in the order of their delays, and then the picture is still" {
  tab = open_tab("/")
  finish_opening(tab)
  tab.click("Slow motion")
  wait(1s)
  expect tab.count(css(".pulse")) == 3 and tab.count(css(".tone-b .twin")) == 1
  expect tab.is_visible("The direct sound is on its way")

  // The paths are 22.7 m, 33.6 m and 49.8 m long, and a pulse goes 17 m in a second.
  wait(500ms)
  expect tab.count(css(".tone-d .ripple")) == 1 and tab.count(css(".pulse")) == 2
  wait(600ms)
  expect tab.count(css(".tone-a .ripple")) == 1 and tab.count(css(".pulse")) == 1
  wait(900ms)
  expect tab.count(css(".tone-b .ripple")) == 1 and tab.count(css(".pulse")) == 0
  wait(1s)
  expect tab.count(css(".ripple, .clock")) == 0
}

expect clock(274.9, true) == "80 ms after the direct sound"

test "a direct sound that's blocked isn't said to be on its way" {
  tab = open_page("Explore the hall")
  tab.type("Listener", "60")
  tab.click("Slow motion")
  wait(1s)
  expect tab.texts(css(".clock")) == ["The direct sound is blocked"]
  wait(1500ms)
  expect tab.has_text(css(".clock"), "ms after the direct sound would have come")
}

test "a pulse doesn't carry over into the next round" {
  tab = open_tab("/")
  finish_opening(tab)
  tab.click("Slow motion")
  wait(200ms)
  tab.click("Next round")
  _ = helpers.mark_truly(tab)
  tab.click("Check my marks")
  tab.click("Check my order")
  wait(100ms)
  expect tab.count(css(".pulse")) == 0
}

test "Listen can't be pressed again until it has finished" {
  tab = open_tab("/")
  finish_opening(tab)
  tab.click("Listen")
  expect tab.is_disabled("Listen")
  wait(2s)
  expect tab.is_enabled("Listen") and tab.browser_messages() == []
}

fn x_of(tab: BrowserTab, selector: Str) -> F64 {
  transform = tab.attribute(css(selector), "transform") else panic("it has no transform")
  (x, _) = transform.replace("translate(", "").cut(',')
  x.to_float() else panic("its transform has another form")
}

test "every pulse has gone the same distance along its own path" {
  tab = open_tab("/")
  finish_opening(tab)
  tab.click("Slow motion")
  wait(1s)

  // After 17 m, give or take a frame or two, D is nearly at the floor and A has bounced.
  expect 168.0 < x_of(tab, ".tone-d .pulse") < 175.0
  expect 107.0 < x_of(tab, ".tone-a .pulse") < 113.0
}

test "a move stops the pulses, and Listen says whether the direct sound gets through" {
  tab = open_page("Explore the hall")
  tab.click("Slow motion")
  wait(500ms)
  expect tab.count(css(".pulse")) == 6 and tab.count(css(".clock")) == 1
  put(tab, "Listener", on_floor(340))
  expect tab.count(css(".pulse, .clock")) == 0

  tab.click("Listen")
  expect tab.texts(css(".clock")) == ["A knock alone, then just its reflections"]
  wait(2s)
  put(tab, "Listener", on_floor(215))
  tab.click("Listen")
  expect tab.texts(css(".clock")) == ["A knock alone, then with its reflections"]
}
