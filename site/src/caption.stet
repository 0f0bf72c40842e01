// Shows her the explanation of a surface that she has chosen. It's under the picture, with the id
// "caption", and in some windows it's under the rows, with the id "explanation".
import page

pub action bring_into_view() {
  restart if running

  await next_draw()
  if is_in_view("caption") or is_in_view("explanation") { return }
  Window.scroll_into_view(if box_of("explanation") is none { "caption" } else { "explanation" })
}

// This is none if the styles hide it.
fn box_of(id: Str) -> page.Rect? {
  box = try page.rect("#{id}")
  if box.height > 0.0 { box } else { none }
}

// The picture and the way forward stay put as the page scrolls, so either may be over it.
const covers: List<Text> = [".drawing > :first-child", ".panel .primary"]

fn is_in_view(id: Str) -> Bool {
  box = box_of(id) else return false
  is_covered = covers.any(it => page.rect(it) is some(cover) and cover.overlaps(box))
  not is_covered and 0.0 <= box.y and box.y + box.height <= F64(Window.size().1)
}
