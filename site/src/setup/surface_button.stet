// A surface's name in a table, which she presses to choose that surface or to let go of it.
pub view SurfaceButton(name: Str, is_chosen: Bool, on.choose) {
  <button class="link" aria-pressed={is_chosen} on.click={on.choose()}>{name}</button>
}
