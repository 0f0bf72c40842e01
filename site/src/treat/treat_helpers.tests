// Helpers that the tests of treating the hall share.
import test_tabs { BrowserTab, css }

// The counts of clear, echo and cut off, which the marks have to agree with.
pub fn counts(tab: BrowserTab) -> Text {
  shown = tab.texts(css(".counts b"))
  expect shown == ["clear", "echo", "cut_off"].map(kind => "{tab.count(css(".seat .{kind}"))}")
  shown.join(", ")
}

// A selector for the mark at a place, given in decimetres.
pub fn seat(x: Int, height: Int) -> Text { ".seat[transform='translate({x},{-height})']" }

pub fn rows(tab: BrowserTab) -> List<Text> {
  tab.texts(css(".sources tbody td:nth-child(-n+4)")).chunks(4).map(row => row.join(" | "))
}

pub fn line(tab: BrowserTab, names: [Text]) {
  for name in names { tab.click("Line {name}") }
}

// The lined surfaces in the table's order. The picture has to show as many.
pub fn lined(tab: BrowserTab) -> List<Text> {
  names = tab.texts(css("tr:has(.strip) .link"))
  expect tab.count(css(".lining")) == names.size
  names
}

pub fn budget(tab: BrowserTab) -> Text { tab.texts(css(".used")).join("") }
