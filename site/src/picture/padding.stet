// The lining on the hall's surfaces. It's thick and ribbed, so it differs by more than colour.
import ../rules/treatment/lining { Lining }
import ./plane { Face, points }

// It's drawn just behind the face, which leaves the air as it is, and room for a highlight.
pub view Padding(lined: Lining) {
  for surface in lined.surfaces() {
    face = Face(surface.edge)
    line = points([face.from - face.normal * 2.5, face.to - face.normal * 2.5])
    <g class="lining">
      <polyline class="backing" points={line}/>
      <polyline class="ribs" points={line}/>
    </g>
  }
}
