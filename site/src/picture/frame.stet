// The part of the plane that the picture shows. Every frame has the same shape.
import ./plane { Vector }

const aspect = 1.4

pub data Frame { centre: Vector, width: F64 }

pub const whole_hall = Frame { centre: Vector { x: 180.0, y: -124.0 }, width: 420.0 }

pub fn Frame.size(self) -> Vector { Vector { x: @width, y: @width / aspect } }
pub fn Frame.corner(self) -> Vector { @centre - @size() / 2.0 }
pub fn Frame.view_box(self) -> Text { "{@corner().text()} {@size().text()}" }

// The place that the pointer is over.
pub fn Frame.under(self, event: PointerEvent) -> Vector {
  @corner() + Vector { x: event.x, y: event.y } * (@width / event.width)
}
