// The side of a tab that has the picture, with its caption underneath. style.css lays it out.
import page

// In most windows, the picture stays put as the page scrolls.
pub view Drawing(picture: view(), children: view()) {
  <figure class="drawing">
    picture()
    children()
  </figure>
}

pub view Caption(children: view(), ...figcaption) {<figcaption ...>children()</figcaption>}

// Where these are in the window, as they were last drawn.
pub fn picture_box() -> page.Rect? { page.rect(".drawing > :first-child") }
pub fn caption_box() -> page.Rect? { page.rect(".drawing > figcaption") }
