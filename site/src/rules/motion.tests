import math { tau }
import ./helpers { all_settings }
import ./strokes { listen }

// The furthest that the bell gets on each swing, in degrees.
fn peaks(frames: [Frame]) -> List<F64> {
  var found: List<F64> = [frames[0].angle]
  for at in 1..frames.size - 1 {
    (before, here, after) = (frames[at - 1].angle, frames[at].angle, frames[at + 1].angle)
    if (here - before) * (after - here) < 0.0 { found.push(here.abs()) }
  }

  found
}

test "a bell that isn't raised doesn't move" (bell: Bell) {
  expect swing(bell, Setting { height: 0, notch: 5 }) == [Frame { angle: 0.0, lean: 0, speed: 0 }]
}

test "every swing starts as it was set, dies away, and ends by itself with the clapper free" {
  bell = each(Bell.treble, Bell.middle, Bell.tenor)
  for setting in all_settings().filter(it => it.height > 0) {
    frames = swing(bell, setting)
    expect frames[0].angle.is_near(F64(setting.height), 1e-9) and frames[0].lean == 0
    expect frames.size < longest_swing
    expect frames[frames.size - 1].angle.abs() < 2.5
    expect frames[frames.size - 1].lean.abs() < rim

    heights = peaks(frames)
    for i in 1..heights.size { expect heights[i] < heights[i - 1] }
  }
}

// The same two pendulums, with nothing to say when they've finished.
fn left_alone(bell: Bell, setting: Setting, milliseconds: Size) -> List<Frame> {
  build = Build.of(bell, setting)
  var state = Pendulums { angle: F64(setting.height).to_radians() }, frames = List<Frame>()
  for _ in 0..milliseconds {
    frames.push(state.frame(build))
    state.bounce()
    state.step(build)
  }

  frames
}

test "no swing ends with a stroke still to come" {
  set_time_limit(120s)
  bell = each(Bell.treble, Bell.middle, Bell.tenor)
  for setting in all_settings() {
    frames = swing(bell, setting)
    expect listen(bell, frames) == listen(bell, left_alone(bell, setting, frames.size + 5000))
  }
}

test "every swing ends with its clapper in the middle, where it's drawn from then on" {
  bell = each(Bell.treble, Bell.middle, Bell.tenor)
  for setting in all_settings() {
    frames = swing(bell, setting)
    expect frames[frames.size - 1].lean.abs() < 100
  }
}

test "a low swing keeps the time of a plain pendulum" {
  (bell, meters) = each((Bell.treble, 0.84), (Bell.middle, 0.95), (Bell.tenor, 1.2))
  frames = swing(bell, Setting { height: 20, notch: 5 })
  far_side = List.filled_by(frames.size, at => at).min_by(at => frames[at].angle.ordered_bits())
    else panic("no frames")
  expect (F64(far_side) / 1000.0).is_near(tau * (meters / 9.81).sqrt() / 2.0, 0.015)
}

// This is Veltmann's rule, which explained why Cologne's Kaiserglocke wouldn't ring. The two still
// drift apart a little, since the bearings slow only the bell.
test "a clapper that ends at its bell's reach never meets it, though a short or a long one does" {
  (bell, matched) = each((Bell.treble, 9), (Bell.middle, 7), (Bell.tenor, 8))
  for notch in [1, matched, 13] {
    meets = swing(bell, Setting { height: 60, notch }).any(frame => frame.lean.abs() == rim)
    expect meets == (notch != matched)
  }
}

test "a frame's speed is how fast the clapper's ball is crossing the bell" {
  // This clapper is 96 cm long, and never meets the rim.
  frames = swing(:tenor, Setting { height: 70, notch: 8 })
  expect frames.any(frame => frame.speed > 50)
  for at in 20..frames.size - 20 {
    degrees_a_second = F64(frames[at + 20].lean - frames[at - 20].lean).abs() / 100.0 / 0.04
    expect F64(frames[at].speed).is_near(degrees_a_second.to_radians() * 96.0, 3.0)
  }
}
