import test_tabs { css, open_tab }

with test_tabs

test "the first screen has the speaker on the minbar and the listener on the floor" {
  tab = open_tab("/")
  expect tab.attribute(css(".speaker"), "transform") == some("translate(10,-46)")
  expect tab.attribute(css(".listener"), "transform") == some("translate(230,-11)")
}
