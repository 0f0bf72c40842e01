// The building. The air is drawn from the outline that the acoustics use. Whatever is drawn faintly
// stands beyond the cut, and doesn't affect the sound.
import ../rules/hall
import ./plane { at, points }

pub const room_points = points(hall.room_outline.map(at))
pub const platform_points = points(hall.platform_outline.map(at))

const outside = "M -9 9 V -102 C -9 -142 28 -164 81 -164 V -170 C 84 -215 126 -240 160 -246"
  + " Q 174 -249 180 -256 Q 186 -249 200 -246 C 234 -240 276 -215 279 -170 V -164"
  + " C 332 -164 369 -142 369 -102 V 9 Z"

pub view Scenery() {
  <defs>
    <pattern
      id="hatch"
      width="3"
      height="3"
      patternUnits="userSpaceOnUse"
      patternTransform="rotate(45)"
    >
      <rect class="stone" width="3" height="3"/>
      <path class="hatching" d="M 0 0 V 3"/>
    </pattern>
    <radialGradient id="lamplight" cx="0.5" cy="0.62" r="0.6">
      <stop offset="0" stop-color="#1b3a52"/>
      <stop offset="1" stop-color="#0f2236"/>
    </radialGradient>
    <clipPath id="air"><polygon points={room_points}/></clipPath>
  </defs>
  <Minaret x={12}/>
  <Minaret x={348}/>
  <rect class="ground" x="-2000" y="9" width="4400" height="2000"/>
  <Finial/>
  <path class="solid" d={outside} fill="url(#hatch)"/>
  <polygon class="air" points={room_points} fill="url(#lamplight)"/>
  <FarWall/>
  <polygon class="solid platform" points={platform_points} fill="url(#hatch)"/>
  <ScaleBar/>
}

view Minaret(x: Int) {
  <path
    class="minaret"
    transform="translate({x} 0)"
    d="M -6 0 V -188 l -4 -6 v -4 h 5 V -226 l -1.5 -2 L 0 -262 L 6.5 -228 l -1.5 2 V -198 h 5 v 4 l -4 6 V 0 Z"
  />
}

view Finial() {
  <g class="finial">
    <path d="M 179.4 -254 h 1.2 v -8 h -1.2 Z"/>
    <path d="M 177 -269.5 a 4.2 4.2 0 1 0 6 0 a 3.3 3.3 0 1 1 -6 0 Z"/>
  </g>
}

// A pointed arch or window, which stands on `sill`.
fn arch(centre: Int, sill: Int, half_width: Int, height: Int) -> Text {
  (left, right, top) = (centre - half_width, centre + half_width, -sill - height)
  spring = top + half_width * 5 / 4
  shoulder = top + half_width / 3
  "M {left} {-sill} V {spring} Q {left} {shoulder} {centre} {top} Q {right} {shoulder} {right} {spring} V {-sill}"
}

view FarWall() {
  <g class="far-wall">
    <path class="arch" d={arch(180, 0, 84, 152)}/>
    for x in [126, 180, 234] { <path class="arch" d={arch(x, 0, 24, 70)}/> }
    for x in 132..=228 by 24 {
      <path class="window" d={arch(x, 84, 6, 36 - (x - 180).abs() / 3)}/>
    }
    for x in 108..=252 by 16 { <path class="window" d={arch(x, 165, 3, 13)}/> }
    for x in [40, 68] { <path class="window" d={arch(x, 78, 6, 30)}/> }
    for x in [292, 320] { <path class="window" d={arch(x, 108, 5, 22)}/> }
    <path class="arch" d="M 92 -160 H 268 M 106 -184 H 254"/>
    <path class="column" d="M 144 0 V -26 M 186 0 V -26 M 290 0 V -36 M 315 -40 V -74"/>
  </g>
}

view ScaleBar() {
  <g class="scale-bar">
    <path d="M 0 15 v 3 h 100 v -3 M 50 18 v -2"/>
    <text x="104" y="19.5">"10 m"</text>
  </g>
}
