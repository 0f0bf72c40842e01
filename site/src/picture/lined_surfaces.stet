// The lining on the hall's surfaces. It's thick and ribbed, so it differs by more than colour.
import ../rules/treatment/lining { Lining }
import ./plane { Face, points }

// It's drawn just behind the face, which leaves room for a highlight, and is as thick as a slab.
pub view LinedSurfaces(lined: Lining) {
  for surface in lined.surfaces() {
    face = Face(surface.edge)
    behind = points([face.from - face.normal * 2.0, face.to - face.normal * 2.0])
    <g class="lining">
      <polyline class="backing" points={behind}/>
      <polyline class="ribs" points={behind}/>
    </g>
  }
}
