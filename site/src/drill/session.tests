import test_tabs { BrowserTab, css, open_tab }
import ../helpers { mark_opening }

with test_tabs

// Checks the opening round's marks, with one on the blocked surface.
fn mark_through_the_gallery(tab: BrowserTab) {
  mark_opening(tab)
  tab.type("Mark on C", "10")
  tab.click("Check my marks")
}

test "a tab that slept while its round was finished elsewhere can't hand it in again" {
  (asleep, awake) = (open_tab("/"), open_tab("/", browser: "another"))
  mark_through_the_gallery(asleep)
  mark_through_the_gallery(awake)
  awake.click("Check my order")
  asleep.store(:local, "progress", awake.stored(:local, "progress"), is_heard: false)
  asleep.click("Check my order")
  expect asleep.texts(css(".standings dd"))[1] == "Seen once"
  expect asleep.is_visible("Round 2 of 8") and asleep.count(css(".ray")) == 0
}
