// The prayer hall, cut along its axis with the qibla wall on the left. The picture and the
// acoustics both come from these outlines, so what looks solid is solid.
import ./geometry { Coordinate, Edge, Point }

pub const width = 360
pub const height = 238

// What a surface belongs to, for saying what's in the way.
pub table Structure | label: Str {
  shell             | "the wall"
  vault             | "the rim of the dome"
  minbar            | "the minbar"
  platform          | "the muezzin's platform"
  lower_gallery     | "the lower gallery"
  upper_gallery     | "the upper gallery"
}

pub data Surface { key edge: Edge, name: Text, structure: Structure }

// A corner of an outline, with the surface that runs from it to the next corner.
data Corner { point: Point, name: Text, structure: Structure }

fn corner(x: Coordinate, y: Coordinate, name: Str, structure: Structure) -> Corner {
  Corner { point: Point { x, y }, name, structure }
}

// The outline of the air goes anticlockwise, which keeps the air on the left of each surface.
const room: List<Corner> = minbar()
  + [corner(38, 0, "Floor", :shell), corner(width, 0, "Rear wall, low", :shell)]
  + gallery("Lower gallery", 285, 36, :lower_gallery)
  + [corner(width, 40, "Rear wall, middle", :shell)]
  + gallery("Upper gallery", 310, 74, :upper_gallery)
  + [
    corner(width, 78, "Rear wall, high", :shell),
    corner(width, 102, "Rear half-dome, low", :vault),
    corner(345, 133, "Rear half-dome, middle", :vault),
    corner(314, 151, "Rear half-dome, crown", :vault),
    corner(270, 155, "Drum, rear", :vault),
    corner(270, 165, "Dome facet 7", :vault),
    corner(259, 198, "Dome facet 6", :vault),
    corner(234, 224, "Dome facet 5", :vault),
    corner(199, height, "Dome facet 4", :vault),
    corner(161, height, "Dome facet 3", :vault),
    corner(126, 224, "Dome facet 2", :vault),
    corner(101, 198, "Dome facet 1", :vault),
    corner(90, 165, "Drum, front", :vault),
    corner(90, 155, "Front half-dome, crown", :vault),
    corner(46, 151, "Front half-dome, middle", :vault),
    corner(15, 133, "Front half-dome, low", :vault),
    corner(0, 102, "Qibla wall", :shell),
  ]

// The platform stands free in the air, so its outline goes clockwise.
const platform: List<Corner> = [
  corner(140, 30, "Platform, top", :platform),
  corner(190, 30, "Platform, rear edge", :platform),
  corner(190, 26, "Platform, underside", :platform),
  corner(140, 26, "Platform, front edge", :platform),
]

// Five steps lead down from the qibla wall to the floor.
fn minbar() -> List<Corner> {
  var corners = List<Corner>()
  for step in 0..5 {
    (x, y) = (14 + 6 * step, 30 - 6 * step)
    corners.push(corner(if step == 0 { 0 } else { x - 6 }, y, "Minbar tread {5 - step}", :minbar))
    corners.push(corner(x, y, "Minbar riser {5 - step}", :minbar))
  }

  corners
}

// A slab that juts out from the rear wall, with a low parapet at its front.
fn gallery(name: Str, front: Int, underside: Int, structure: Structure) -> List<Corner> {
  [
    corner(width, underside, "{name}, underside", structure),
    corner(front, underside, "{name}, front", structure),
    corner(front, underside + 11, "{name}, parapet top", structure),
    corner(front + 2, underside + 11, "{name}, parapet back", structure),
    corner(front + 2, underside + 4, "{name}, floor", structure),
  ]
}

fn surfaces_of(outline: [Corner]) -> List<Surface> {
  List.filled_by(outline.size, i => {
    (here, next) = (outline[i], outline[(i + 1) % outline.size])
    Surface {
      edge: Edge { from: here.point, to: next.point },
      name: here.name,
      structure: here.structure,
    }
  })
}

pub const surfaces: List<Surface> = surfaces_of(room) + surfaces_of(platform)

pub const room_outline: List<Point> = room.map(it => it.point)
pub const platform_outline: List<Point> = platform.map(it => it.point)

pub fn has_no_repeats(list: [Surface]) -> Bool {
  claim result == every later in 0..list.size {
    every earlier in 0..later { list[earlier] != list[later] }
  }

  for at, surface in list {
    if list[..at].has(surface) { return false }
  }

  true
}

pub fn surface_named(name: Str) -> Surface {
  surfaces.first_where(surface => surface.name == name) else panic("the hall has no such surface")
}
