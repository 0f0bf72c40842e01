import test_tabs { css, open_blank_tab, open_tab, wait }
import ./helpers { finish_opening, play_perfectly }

with test_tabs

test "the first screen has the speaker on the minbar and the listener on the floor" {
  tab = open_tab("/")
  expect tab.attribute(css(".speaker"), "transform") == some("translate(10,-46)")
  expect tab.attribute(css(".listener"), "transform") == some("translate(230,-11)")
  expect tab.name_of(css(".picture"))
    == "A section through the hall. The speaker is on the minbar, 1.0 m from the qibla wall. The listener is on the floor, 23.0 m from the qibla wall."
}

test "the picture fills its frame" {
  tab = open_tab("/")
  expect tab.bounding_box(css(".stage")).width > tab.bounding_box(css(".drawing")).width - 3.0
}

test "on a phone, a finger can mark, nothing overflows, and the picture stays in view" {
  tab = open_blank_tab()
  tab.add_touch_screen()
  tab.resize(360, 700)
  tab.visit("/")
  tab.finger_down(css(".stage"), 188.0, -10.0)
  tab.finger_up()
  expect tab.count(css(".tone-d .mark")) == 1 and not tab.overflows_horizontally(css("html"))

  finish_opening(tab)
  tab.click(css("button.tone-c"))
  wait(1s)
  expect tab.bounding_box(css(".stage")).y >= 0.0 and not tab.overflows_horizontally(css("html"))

  tab.click("Explore the hall")
  expect not tab.overflows_horizontally(css("html"))
}

test "a whole set that's played perfectly gets full marks and no challenge" {
  set_time_limit(180s)
  tab = open_tab("/")
  for number in 1..=8 {
    expect tab.is_visible("Round {number} of 8") and tab.count(css(".challenge")) == 0
    play_perfectly(tab)
    tab.click(if number < 8 { "Next round" } else { "See how the set went" })
  }

  expect tab.texts(css(".totals dd")) == ["32 of 32", "8 of 8"]
  expect tab.texts(css(".standings dd")).all(it => it == "No sign of it")
}

test "clicking about at random never breaks the page" {
  set_time_limit(180s)
  tab = open_tab("/")
  finish_opening(tab)
  expect tab.run_random_steps(60) succeeds
}
