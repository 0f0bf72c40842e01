// The picture of the hall, with whatever its caller draws in it.
import ./frame { Frame }
import ./scenery { Scenery }

pub view Stage(frame: Frame, label: Str, children: view()) {
  <svg class="stage" viewBox={frame.view_box()} role="img" aria-label={label}>
    <Scenery/>
    children()
  </svg>
}
