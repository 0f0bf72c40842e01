// The picture of the hall, with whatever its caller draws in it.
import ./frame { Frame }
import ./plane { Vector }
import ./scenery { Scenery }

pub view Stage(frame: Frame, label: Str, children: view(), on.tap: Vector, on.point: Vector?) {
  <svg
    class="stage"
    viewBox={frame.view_box()}
    role="img"
    aria-label={label}
    on.click={on.tap(frame.under(event))}
    on.pointermove={on.point(frame.under(event))}
    on.pointerleave={on.point(none)}
  >
    <Scenery/>
    children()
  </svg>
}
