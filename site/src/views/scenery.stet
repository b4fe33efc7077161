// What's behind the bells: the dusk, the village, and the tower's stone and timber.
import ../rules/bells { Bell }
import ../rules/requests { Request }
import ./layout { axle_x, axle_y, height, width }

// Each request comes from one house, which lights up once it's met. These are their doorsteps.
const houses: List<(Int, Int)> = [
  (118, 344), (166, 350), (222, 343),
  (432, 347), (486, 342), (544, 351),
  (752, 349), (806, 344), (868, 348),
  (66, 349), (381, 350), (703, 344),
]

const stars: List<(Int, Int)> = [
  (92, 104), (134, 52), (188, 78), (226, 58), (248, 122), (404, 96), (438, 64), (476, 40),
  (548, 70), (572, 128), (716, 118), (742, 66), (790, 44), (842, 84), (888, 106),
]

// A pointed arch, as a hole in the wall behind a bell.
fn arch(bell: Bell) -> Text {
  "M {axle_x(bell) - 122.0} 358 V 150 q 0 -100 122 -134 q 122 34 122 134 V 358 Z"
}

pub view Scenery(met: [Request]) {
  live arches = Bell.all.map(arch).join(" ")

  <defs>
    <linearGradient id="dusk" x2="0" y2="1">
      <stop offset="0" stop-color="#1b2150"/>
      <stop offset="0.45" stop-color="#3f3a76"/>
      <stop offset="0.7" stop-color="#8a547f"/>
      <stop offset="0.86" stop-color="#e2906c"/>
    </linearGradient>
    <pattern id="stones" width="64" height="48" patternUnits="userSpaceOnUse">
      <rect class="stone" width="64" height="48"/>
      <path class="mortar" d="M 0 1 H 64 M 0 25 H 64 M 16 1 V 25 M 48 25 V 48"/>
    </pattern>
  </defs>
  <rect width={width} height={height} fill="url(#dusk)"/>
  for i, (x, y) in stars key i {
    <circle class="star" cx={x} cy={y} r={0.8 + F64(i % 3) * 0.3}/>
  }
  <path class="moon" d="M 232 84 a 15 15 0 1 0 17 21 a 13 13 0 0 1 -17 -21"/>
  <path class="far-hills" d="M 0 322 Q 110 288 250 318 T 520 312 T 760 316 T 960 300 V 384 H 0"/>
  <path class="near-hills" d="M 0 346 Q 160 330 320 342 T 640 340 T 960 338 V 384 H 0"/>
  for i, (x, y) in houses key i { <House x={x} y={y} is_lit={met.has(Request.all[i])}/> }
  <path fill="url(#stones)" fill-rule="evenodd" d="M 0 0 H {width} V {height} H 0 Z {@arches}"/>
  <path class="arch" d={@arches}/>
  <rect class="floor" y="358" width={width} height="26"/>
  <rect class="beam" y={axle_y - 4.0} width={width} height="17"/>
}

view House(x: Int, y: Int, is_lit: Bool) {
  <g class="house" class.lit={is_lit} transform="translate({x} {y})">
    <path d="M -15 4 V -14 H -18 L -8 -25 H 3 V -30 H 7 V -25 H 8 L 18 -14 H 15 V 4 Z"/>
    <path class="window" d="M -10 -11 h 6 v 7 h -6 Z M 4 -11 h 6 v 7 h -6 Z"/>
  </g>
}
