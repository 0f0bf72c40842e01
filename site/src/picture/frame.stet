// The part of the plane that the picture shows. Every frame has the same shape.
import ./plane { Vector }

const aspect = 1.4

// On a phone, where labels are largest, one reaches this share of the width below its place.
const label_share = 0.08

const least_room = 45.0

pub data Frame { centre: Vector, width: F64 }

pub const whole_hall = Frame { centre: Vector { x: 180.0, y: -124.0 }, width: 420.0 }

pub fn Frame.size(self) -> Vector { Vector { x: @width, y: @width / aspect } }
pub fn Frame.corner(self) -> Vector { @centre - @size() / 2.0 }
pub fn Frame.view_box(self) -> Text { "{@corner().text()} {@size().text()}" }

// The place that the pointer is over.
pub fn Frame.under(self, event: PointerEvent) -> Vector {
  @corner() + Vector { x: event.x, y: event.y } * (@width / event.width)
}

// The smallest frame that has the whole hall in it, and room for a label under each of these
// places. A label keeps its size on the screen, so it takes more room as the frame widens.
pub fn around(places: [Vector]) -> Frame {
  var frame = whole_hall
  for _ in 0..3 {
    frame = with_room(places, max(least_room, label_share * frame.width))
  }

  frame
}

fn with_room(places: [Vector], room: F64) -> Frame {
  var low = whole_hall.corner(), high = whole_hall.corner() + whole_hall.size()
  for place in places {
    low = Vector { x: min(low.x, place.x - 1.6 * room), y: min(low.y, place.y - least_room) }
    high = Vector { x: max(high.x, place.x + 1.6 * room), y: max(high.y, place.y + room) }
  }

  // Any spare height goes to the sky.
  width = max(high.x - low.x, (high.y - low.y) * aspect)
  Frame { centre: Vector { x: (low.x + high.x) / 2.0, y: high.y - width / aspect / 2.0 }, width }
}

// The frame that's `share` of the way to another.
pub fn Frame.toward(self, other: Frame, share: F64) -> Frame {
  Frame {
    centre: @centre + (other.centre - @centre) * share,
    width: @width + (other.width - @width) * share,
  }
}
