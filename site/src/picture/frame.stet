// The part of the plane that the picture shows. Every frame has the same shape.
import ./plane { Vector }

const aspect = 1.4

pub data Frame { centre: Vector, width: F64 }

pub const whole_hall = Frame { centre: Vector { x: 180.0, y: -124.0 }, width: 420.0 }

pub fn Frame.size(self) -> Vector { Vector { x: @width, y: @width / aspect } }
pub fn Frame.corner(self) -> Vector { @centre - @size() / 2.0 }
pub fn Frame.view_box(self) -> Text { "{@corner().text()} {@size().text()}" }

// The place that the pointer is over.
pub fn Frame.under(self, event: PointerEvent) -> Vector {
  @corner() + Vector { x: event.x, y: event.y } * (@width / event.width)
}

// The smallest frame that has the whole hall in it, and room round each of these places.
pub fn around(places: [Vector]) -> Frame {
  room = 45.0
  var low = whole_hall.corner(), high = whole_hall.corner() + whole_hall.size()
  for place in places {
    low = Vector { x: min(low.x, place.x - 1.6 * room), y: min(low.y, place.y - room) }
    high = Vector { x: max(high.x, place.x + 1.6 * room), y: max(high.y, place.y + room) }
  }

  // Any spare height goes to the sky.
  width = max(high.x - low.x, (high.y - low.y) * aspect)
  Frame { centre: Vector { x: (low.x + high.x) / 2.0, y: high.y - width / aspect / 2.0 }, width }
}

// The frame that's `share` of the way to another.
pub fn Frame.toward(self, other: Frame, share: F64) -> Frame {
  Frame {
    centre: @centre + (other.centre - @centre) * share,
    width: @width + (other.width - @width) * share,
  }
}
