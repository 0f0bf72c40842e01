// Where people can be. The speaker stands, and the listener kneels.
import json { Json }
import ./geometry { Point }

const mouth_height = 16
const ear_height = 11

// A level's places are half a metre apart, from `first` to `last`.
pub table Level | phrase: Str            | height: Int | first: Int | last: Int {
  minbar        | "on the minbar"        | 30          | 10         | 10
  floor         | "on the floor"         | 0           | 45         | 350
  platform      | "on the platform"      | 30          | 145        | 185
  lower_gallery | "in the lower gallery" | 40          | 295        | 350
  upper_gallery | "in the upper gallery" | 78          | 320        | 350
}

pub Level is Json

pub data Place { level: Level, x: Int } where level.first <= x <= level.last
pub Place is Json

pub const places: List<Place> = Level.all.flat_map(level => {
  List.filled_by((level.last - level.first) / 5 + 1, i => Place { level, x: level.first + 5 * i })
})

pub data Seating { speaker: Place, listener: Place }
pub Seating is Json

pub fn Seating.mouth(self) -> Point {
  Point { x: @speaker.x, y: @speaker.level.height + mouth_height }
}

pub fn Seating.ear(self) -> Point {
  Point { x: @listener.x, y: @listener.level.height + ear_height }
}
