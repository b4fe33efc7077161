// Taking hold of something in the picture, and what dragging it does.
import ../rules/bells {
  Bell, Plan, Setting, clapper_units, height_step, highest, hinge_depth, last_notch,
}
import ./layout { PicturePoint, axle_x, axle_y, rope_per_degree, scale, wheel_radius }

// A place in a raised bell, in its own units. `depth` runs from its axle toward its mouth.
type BellPoint { across: F64, depth: F64 }

pub type Part = rope | body | ball

// `from` is where the drag began, and `start` is how the bell was set then.
pub data Grip { bell: Bell, part: Part, from: PicturePoint, start: Setting }

// How near the pointer has to be to a rope or a ball, in the picture's coordinates.
const grasp = 16.0

// From the axle to the mouth, in a bell's own units.
const bell_depth = 24.5

// A bell may reach over its neighbor's rope, so the ropes come last.
pub fn grip_at(plan: Plan, point: PicturePoint) -> Grip? {
  for part in [Part.ball, :body, :rope] {
    for bell in Bell.all {
      grip = Grip { bell, part, from: point, start: plan.of(bell) }
      if grip.is_on_its_part() { return grip }
    }
  }

  none
}

fn Grip.is_on_its_part(self) -> Bool {
  inside = @within_bell(@from)
  match @part {
    :ball => {
      ball_depth = F64(hinge_depth + clapper_units(@start.notch))
      inside.across.hypot(inside.depth - ball_depth) * scale(@bell) <= grasp
    }
    :body => 0.0 <= inside.depth <= bell_depth and inside.across.abs() <= 6.0 + inside.depth * 0.36
    :rope => {
      rope_x = axle_x(@bell) - wheel_radius * scale(@bell)
      @from.y >= axle_y and (@from.x - rope_x).abs() <= grasp
    }
  }
}

// How the bell is set once the pointer has been dragged to a point.
pub fn Grip.setting_at(self, point: PicturePoint) -> Setting {
  match @part {
    :rope => @raised_by((point.y - @from.y) / rope_per_degree)
    :body => @raised_by(@bearing(point) - @bearing(@from))
    :ball => {
      notch = F64(@start.notch) + @within_bell(point).depth - @within_bell(@from).depth
      Setting { ..@start, notch: notch.round().to_int_clamped(1, last_notch) }
    }
  }
}

fn Grip.raised_by(self, degrees: F64) -> Setting {
  steps = ((F64(@start.height) + degrees) / F64(height_step)).round()
  Setting { ..@start, height: steps.to_int_clamped(0, highest / height_step) * height_step }
}

// A point's angle round the axle, from straight down. It wraps on the left, where no bell is held.
fn Grip.bearing(self, point: PicturePoint) -> F64 {
  90.0 - (point.y - axle_y).atan2(point.x - axle_x(@bell)).to_degrees()
}

fn Grip.within_bell(self, point: PicturePoint) -> BellPoint {
  distance = (point.x - axle_x(@bell)).hypot(point.y - axle_y) / scale(@bell)
  turn = (@bearing(point) - F64(@start.height)).to_radians()
  BellPoint { across: distance * turn.sin(), depth: distance * turn.cos() }
}
