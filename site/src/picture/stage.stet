// The picture of the hall, with whatever its caller draws in it.
import ./frame { Frame, whole_hall }
import ./plane { Vector }
import ./scenery { Scenery }

const glide_ms = 700.0

// A mouse, or one of several fingers.
pub data Pointer { id: Int, place: Vector }

pub view Stage(frame: Frame, label: Str, children: view(), on.tap: Vector, on.point: Pointer) {
  var shown = frame

  task glide {
    restart on frame

    start = @shown
    if start != frame and not Window.matches_media("(prefers-reduced-motion: reduce)") {
      began = await Window.next_frame()
      loop {
        share = (await Window.next_frame() - began) / glide_ms
        if share >= 1.0 { break }
        @shown = start.toward(frame, share * share * (3.0 - 2.0 * share))
      }
    }

    @shown = frame
  }

  // All that a pointer can do here can also be done with the controls beside the picture.
  <div class="picture" role="img" aria-label={label}>
    <svg
      class="stage"
      viewBox={@shown.view_box()}
      style.--zoom={@shown.width / whole_hall.width}
      role="presentation"
      on.click={on.tap(@shown.under(event))}
      on.pointermove={on.point(Pointer { id: event.id, place: @shown.under(event) })}
    >
      <Scenery/>
      children()
    </svg>
  </div>
}
