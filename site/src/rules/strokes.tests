import ./bells { Setting }
import ./helpers { all_settings }
import ./motion { Lean, swing }

fn times(leans: [Lean]) -> List<Size> {
  listen(:tenor, leans.map(lean => Frame { angle: 0.0, lean, speed: 60 })).map(stroke => stroke.at)
}

fn gaps(bell: Bell, setting: Setting) -> List<Int> {
  strokes = listen(bell, swing(bell, setting))
  List.filled_by(strokes.size - 1, i => strokes[i + 1].at - strokes[i].at)
}

test loudness_of {
  0   => 1
  59  => 20
  60  => 21
  297 => 100
  900 => 100
}

test "a near miss makes no sound" { expect times([0, 2799, 0, -2799, 0]).is_empty() }

test "either side of the rim sounds" { expect times([0, 2800, 0, -2800]) == [1, 3] }

test "a clapper that rests or trembles on the rim is one stroke" {
  expect times([0, 2800, 2800, 2800, 2800, 0]) == [1]
  expect times([0, 2800, 2600, 2800, 2750, 2800, 0]) == [1]
}

test "a clapper that bounces clear and comes back is a second stroke" {
  expect times([0, 2800, 2599, 2800]) == [1, 3]
}

test "a real clapper that lies on the rim for a tenth of a second is still one stroke" {
  frames = swing(:tenor, Setting { height: 170, notch: 1 })
  strokes = listen(:tenor, frames)
  var rests = 0
  for at in 100..frames.size {
    if frames[at - 100..at].all(frame => frame.lean.abs() == rim) {
      rests += 1
      expect strokes.count(stroke => at - 100 <= stroke.at < at) <= 1
    }
  }

  expect rests > 0
}

test "on no setting is a real blow passed over as trembling, or a tremble heard as a buzz" {
  bell = each(Bell.treble, Bell.middle, Bell.tenor)
  for setting in all_settings() {
    frames = swing(bell, setting)
    strokes = listen(bell, frames)
    for i in 1..strokes.size { expect strokes[i].at - strokes[i - 1].at >= 100 }
    for at, frame in frames {
      if frame.lean.abs() == rim and frame.speed > 60 {
        expect strokes.any(stroke => stroke.at == at)
      }
    }
  }
}

// The speed is measured here from the picture, over the 4 ms before the blow. Leans are rounded and
// the ball is gaining speed, which between them can be worth three steps.
test "on every setting, a stroke is as loud as its ball was seen to arrive" {
  bell = each(Bell.treble, Bell.middle, Bell.tenor)
  for setting in all_settings() {
    frames = swing(bell, setting)
    for stroke in listen(bell, frames) {
      degrees = F64(frames[stroke.at - 1].lean - frames[stroke.at - 5].lean).abs() / 100.0
      cm_a_second = degrees.to_radians() / 0.004 * F64(bell.clapper_cm(setting.notch))
      expect F64(stroke.loudness).is_near(min(cm_a_second / 3.0, 100.0), 3.0)
    }
  }
}

test "one bell can give steady strokes, doubled knocks or silence" {
  steady = gaps(:tenor, Setting { height: 110, notch: 12 })
  expect steady.size >= 10 and steady.all(gap => 1050 < gap < 1400)
  expect gaps(:tenor, Setting { height: 170, notch: 1 }).count(gap => gap <= 400) == 2
  expect listen(:tenor, swing(:tenor, Setting { height: 100, notch: 7 })).is_empty()
}
