// One bell with its wheel, rope and clapper. The bell is cut open, so that the clapper shows.
import ../rules/bells { Bell, Notch, clapper_units, hinge_depth }
import ../rules/motion { Frame, Lean }
import ../rules/strokes { Loudness }
import ./layout { axle_x, axle_y, rope_per_degree, scale, wheel_radius }

// These are in the bell's own units, from its axle. The inside walls are straight, and lie just
// where the ball touches them at a full lean, whatever the clapper's length.
const ball_radius = 1.7

const outside = "M -14.6 24 C -11 20.5 -8.2 15 -7.4 7 C -7.1 3 -5 1.4 0 1.4"
  + " C 5 1.4 7.1 3 7.4 7 C 8.2 15 11 20.5 14.6 24 Z"

const inside =
  "M -12.56 24 L -4.32 8.5 C -2.8 5.6 -2.6 2.9 0 2.9 C 2.6 2.9 2.8 5.6 4.32 8.5 L 12.56 24 Z"

pub view Metals() {
  <defs>
    <linearGradient id="bronze">
      <stop offset="0" stop-color="#b07d30"/>
      <stop offset="0.3" stop-color="#f6d78c"/>
      <stop offset="0.65" stop-color="#d19d45"/>
      <stop offset="1" stop-color="#946425"/>
    </linearGradient>
    <linearGradient id="hollow" x2="0" y2="1">
      <stop offset="0" stop-color="#241608"/>
      <stop offset="1" stop-color="#65431a"/>
    </linearGradient>
  </defs>
}

// Angles run against the clock, so that a raised bell has its mouth to the right.
pub view HungBell(bell: Bell, notch: Notch, frame: Frame, is_held: Bool, children: view()) {
  <g class="bell-{bell.name}" class.held={is_held} transform="translate({axle_x(bell)} {axle_y})">
    <Rope x={-wheel_radius * scale(bell)} angle={frame.angle}/>
    <g transform="scale({scale(bell)})">
      <g class="turning" style.rotate="{0.0 - frame.angle}deg">
        <Wheel/>
        <Body/>
        <Clapper notch={notch} degrees={F64(frame.lean) / 100.0}/>
        children()
      </g>
      <circle class="axle" r="1"/>
    </g>
  </g>
}

view Rope(x: F64, angle: F64) {
  // The rope goes slack while the bell is on the far side, so it hardly rises.
  live drop = if angle > 0.0 { angle * rope_per_degree } else { angle * 0.1 }

  <g transform="translate({x} 0)">
    <path class="rope" d="M 0 0 V 220"/>
    <g class="sally" style.translate="0 {@drop}px">
      <rect class="wool" x="-6" y="30" width="12" height="56" rx="6"/>
      <path class="stripes" d="M -6 46 l 12 -6 M -6 61 l 12 -6 M -6 76 l 12 -6"/>
    </g>
  </g>
}

view Wheel() {
  <g class="wheel">
    for degrees in [0, 60, 120] {
      <path d="M {-wheel_radius} 0 H {wheel_radius}" transform="rotate({degrees})"/>
    }
    <circle r={wheel_radius}/>
  </g>
}

view Body() {
  <g class="body">
    <path d={outside} fill="url(#bronze)"/>
    <path d={inside} fill="url(#hollow)"/>
    <path class="bands" d="M -9.9 17.5 H 9.9 M -11 19.6 H 11"/>
    <path class="lip" d="M -14.4 24 H 14.4"/>
    <path class="headstock" d="M -8 1.8 V -1.2 Q 0 -4.4 8 -1.2 V 1.8 Z"/>
    <path class="straps" d="M -4 -2.3 V 2.6 M 4 -2.3 V 2.6"/>
  </g>
}

view Clapper(notch: Notch, degrees: F64) {
  live length = clapper_units(notch)

  <path class="tie" d="M -3.9 9.4 H 3.9"/>
  <g class="clapper" transform="translate(0 {hinge_depth}) rotate({0.0 - degrees})">
    <path d="M 0 0 V {@length}"/>
    <circle r="0.7"/>
    <circle class="ball" cy={@length} r={ball_radius}/>
  </g>
}

// A flash where the ball met the bell, as large as the stroke was loud. `age` runs from 0 to 1.
pub view Spark(notch: Notch, lean: Lean, loudness: Loudness, age: F64) {
  <g class="blow" transform="translate(0 {hinge_depth}) rotate({F64(-lean) / 100.0})">
    <circle
      class="spark"
      cx={F64(lean).sign() * ball_radius}
      cy={clapper_units(notch)}
      r={(2.0 + F64(loudness).sqrt()) * (0.4 + 0.8 * age.sqrt())}
      opacity={(1.0 - age) * (1.0 - age)}
    />
  </g>
}
