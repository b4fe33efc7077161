// How a bell and its clapper move once they're let go.
//
// The bell is a pendulum with friction in its bearings. The clapper is a second pendulum, whose
// hinge the bell carries round. The bell is far heavier, so the clapper never pushes it off course.
import ./bells { Bell, Setting, hinge_depth }

// A clapper's angle from the middle of its bell, in hundredths of a degree. It meets the rim at
// either end of this range.
pub const rim = 2800
pub type Lean = Int where -rim <= it <= rim

// One millisecond of a swing. The picture and the strokes both come from these.
pub data Frame {
  // The bell's angle, in degrees from hanging straight down.
  angle: F64,
  lean: Lean,
  // How fast the clapper's ball arrived here, across the bell, in centimeters a second.
  speed: Size,
}

// No swing lasts this many milliseconds, which the tests check for every setting.
pub const longest_swing = 25_000

const frame_seconds = 0.001
const gravity = 9.81
const rim_radians = (F64(rim) / 100.0).to_radians()

// Air slows each pendulum in proportion to its speed.
const bell_drag = 0.08
const clapper_drag = 0.3

// The bearings resist with this share of gravity's greatest pull, which is what stops a bell in the
// end. Below `creep` radians a second, they let go gradually.
const bearing_friction = 0.04
const creep = 0.02

// A clapper keeps this share of its speed when it bounces, unless it came in slower than
// `least_bounce` radians a second. Then it lies against the rim until it falls away.
const restitution = 0.38
const least_bounce = 0.4

// A clapper is tied again when it's this near the middle of its bell.
const tie_radians = 0.5.to_radians()

// The measurements that matter, in meters.
type Build { reach: F64, hinge: F64, clapper: F64 }

// Angles are in radians, and the clapper's are measured from the middle of the bell.
type Pendulums { angle: F64, spin: F64 = 0.0, lean: F64 = 0.0, lean_spin: F64 = 0.0 }

// Every frame from the release until the bell is still and its clapper has finished. The clapper is
// tied in the middle of the bell before and after, so it starts and ends there.
pub fn swing(bell: Bell, setting: Setting) -> List<Frame> {
  claim 1 <= result.size <= longest_swing
  claim identical(result[0].angle, F64(setting.height).to_radians().to_degrees())

  build = Build.of(bell, setting)
  var state = Pendulums { angle: F64(setting.height).to_radians() }
  var frames: List<Frame> = [state.frame(build)]
  while frames.size < longest_swing and not state.is_finished(build) {
    state.step(build)
    frames.push(state.frame(build))
    state.bounce()
  }

  frames
}

fn Build.of(bell: Bell, setting: Setting) -> Build {
  Build {
    reach: F64(bell.reach * bell.unit) / 100.0,
    hinge: F64(hinge_depth * bell.unit) / 100.0,
    clapper: F64(bell.clapper_cm(setting.notch)) / 100.0,
  }
}

// A clapper goes on swinging long after its bell has stopped, and may still strike it. Once it
// can't, it's tied as it passes the middle.
fn Pendulums.is_finished(self, build: Build) -> Bool {
  @is_bell_still() and not @could_reach_rim(build) and @lean.abs() < tie_radians
}

fn Pendulums.is_bell_still(self) -> Bool {
  @spin.abs() < creep and @angle.sin().abs() < bearing_friction
}

// Whether the ball is fast enough to climb to the lower side of a bell that's still.
fn Pendulums.could_reach_rim(self, build: Build) -> Bool {
  climb = build.clapper * ((@angle + @lean).cos() - (rim_radians - @angle.abs()).cos())
  speed = @lean_spin * build.clapper
  speed * speed / 2.0 >= gravity * climb
}

fn Pendulums.step(edit self, build: Build) {
  friction = bearing_friction * (@spin / creep).clamp(-1.0, 1.0)
  bell_gain = -gravity / build.reach * (@angle.sin() + friction) - bell_drag * @spin

  // The clapper feels gravity, and is also thrown about as its hinge speeds up and turns.
  throw = build.hinge * (bell_gain * @lean.cos() + @spin * @spin * @lean.sin())
  clapper_gain = -(gravity * (@angle + @lean).sin() + throw) / build.clapper
  lean_gain = clapper_gain - bell_gain - clapper_drag * @lean_spin

  @spin += bell_gain * frame_seconds
  @angle += @spin * frame_seconds
  @lean_spin += lean_gain * frame_seconds
  @lean = (@lean + @lean_spin * frame_seconds).clamp(-rim_radians, rim_radians)
}

fn Pendulums.bounce(edit self) {
  if @lean.abs() < rim_radians { return }
  @lean_spin = if @lean_spin.abs() > least_bounce { -restitution * @lean_spin } else { 0.0 }
}

fn Pendulums.frame(self, build: Build) -> Frame {
  Frame {
    angle: @angle.to_degrees(),
    lean: (@lean / rim_radians * F64(rim)).to_int_clamped(-rim, rim),
    speed: (@lean_spin.abs() * build.clapper * 100.0).round().to_int_clamped(0, 10_000),
  }
}
