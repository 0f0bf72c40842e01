// How far sound travels, and how long after the direct sound it arrives.
import ./clearance { Leg }
import ./geometry { is_root, square_root }
import ./reflection { Path }

pub const metres_per_second = 343

// Speech that comes back this much later, or more, is heard as an echo.
pub const echo_ms = 50

// Lengths are in micrometres, so that only the delay is rounded enough to matter.
pub const micrometres_per_ms = metres_per_second * 1000
pub const micrometres_per_decimetre = 100_000

pub type Journey {
  pub readonly outward: Size,
  pub readonly back: Size,
  pub readonly direct: Size,
  pub readonly delay_ms: Int,
}
  // The delay is the full path less the direct distance, to the nearest millisecond.
  claim 2 * (@delay_ms * micrometres_per_ms - (@outward + @back - @direct)).abs()
    <= micrometres_per_ms

pub fn Journey.new(path: Path) -> Journey {
  claim is_timing_of(result, path)

  outward = length_of(Leg { start: path.speaker, end: path.bounce })
  back = length_of(Leg { start: path.listener, end: path.bounce })
  direct = length_of(Leg { start: path.speaker, end: path.listener.exact() })
  delay_ms = (outward + back - direct + micrometres_per_ms / 2).floor_div(micrometres_per_ms)
  Journey { outward, back, direct, delay_ms }
}

pub spec fn is_timing_of(journey: Journey, path: Path) -> Bool {
  is_length_of(Leg { start: path.speaker, end: path.bounce }, journey.outward)
    and is_length_of(Leg { start: path.listener, end: path.bounce }, journey.back)
    and is_length_of(Leg { start: path.speaker, end: path.listener.exact() }, journey.direct)
}

pub fn Journey.full(self) -> Int { @outward + @back }

pub fn Journey.is_echo(self) -> Bool { @delay_ms >= echo_ms }

// This is Pythagoras, to the micrometre below.
spec fn is_length_of(leg: Leg, micrometres: Int) -> Bool {
  opaque
  (start, end) = (leg.start, leg.end)
  dx = (end.x - start.x * end.scale) * micrometres_per_decimetre
  dy = (end.y - start.y * end.scale) * micrometres_per_decimetre
  is_root(micrometres, dx * dx + dy * dy, end.scale * end.scale)
}

fn length_of(leg: Leg) -> Size {
  claim is_length_of(leg, result)

  (start, end) = (leg.start, leg.end)
  dx = i128(end.x - start.x * end.scale) * micrometres_per_decimetre
  dy = i128(end.y - start.y * end.scale) * micrometres_per_decimetre
  square_root(dx * dx + dy * dy, i128(end.scale) * end.scale)
}
