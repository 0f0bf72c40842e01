import test_tabs { css, open_tab }

with test_tabs

test "the first screen has the speaker on the minbar and the listener on the floor" {
  tab = open_tab("/")
  expect tab.attribute(css(".speaker"), "transform") == some("translate(10,-46)")
  expect tab.attribute(css(".listener"), "transform") == some("translate(230,-11)")
}

test "the picture fills its frame" {
  tab = open_tab("/")
  expect tab.bounding_box(css(".stage")).width > tab.bounding_box(css(".drawing")).width - 3.0
}
