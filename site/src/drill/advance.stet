// The button that ends a step. In a wide window, it stays at the foot as the page scrolls.

pub const id = "advance"

// The next step's button appears in about the same place, so the second half of a double click is
// ignored.
pub view Advance(label: Str, on.press, ...button) {
  <button class="primary" id={id} on.click={if event.click_count < 2 { on.press() }} ...>
    {label}
  </button>
}
