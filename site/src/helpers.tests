// Steps that the page tests share.
import test_tabs { BrowserTab, css }

// Moves the pointer to a place in the hall, given in decimetres from the foot of the qibla wall.
pub fn point_to(tab: BrowserTab, x: Int, y: Int) { tab.point_at(css(".stage"), F64(x), F64(-y)) }

pub fn tap(tab: BrowserTab, x: Int, y: Int) {
  point_to(tab, x, y)
  tab.pointer_down()
  tab.pointer_up()
}
