// Where a chosen surface is explained, in "See why" and in "Explore the hall". That's in the
// caption under the picture, and where the caption may be out of sight, under the rows that she
// chooses from. A tab draws the words in both places, and showing.css hides the one that isn't
// needed.
import page
import ../drawing { Caption }

const in_caption = "explanation-in-caption"
const under_rows = "explanation-under-rows"

// With `is_replaceable`, the caption goes in a window that has the words under the rows instead.
pub view InCaption(children: view(), is_replaceable: Bool = false, ...figcaption) {
  <Caption class.replaceable={is_replaceable} ...>
    <div class="in-caption" id={in_caption}>children()</div>
  </Caption>
}

// The words under the rows either repeat the caption, or replace it.
pub type Purpose = repeats | replaces

pub view UnderRows(purpose: Purpose, children: view()) {
  // A screen reader has already had a repeat from the caption.
  <p
    class="under-rows {purpose.name}"
    id={under_rows}
    aria-hidden={if purpose == :repeats { some(true) } else { none }}
  >
    children()
  </p>
}

// Scrolls to the explanation, unless it can be read where it is. The picture stays put as the page
// scrolls, so it may be over the words. `clear_of` is the id of anything else that stays put.
pub action bring_into_view(clear_of: Text? = none) {
  restart if running

  await next_draw()
  covers = [drawing.picture_box(), if clear_of is some(id) { box_of(id) } else { none }]
  if can_be_read(in_caption, covers) or can_be_read(under_rows, covers) { return }
  Window.scroll_into_view(if box_of(under_rows) is none { in_caption } else { under_rows })
}

fn can_be_read(id: Str, covers: [page.Rect?]) -> Bool {
  box = box_of(id) else return false
  is_covered = covers.any(it => it is some(cover) and cover.overlaps(box))
  not is_covered and 0.0 <= box.y and box.y + box.height <= F64(Window.size().1)
}

// This is none if the styles hide it.
fn box_of(id: Str) -> page.Rect? {
  box = try page.rect("#{id}")
  if box.height > 0.0 { box } else { none }
}
