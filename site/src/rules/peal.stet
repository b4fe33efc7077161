// A peal is all that follows from one release of the three bells. It's worked out in full at the
// release, so it's the same at any frame rate, and is then played out by a Ringing.
import ./bells { Bell, Plan }
import ./motion { Frame, swing }
import ./strokes { Stroke, is_genuine, listen, meets_at }

pub type Swings { treble: List<Frame>, middle: List<Frame>, tenor: List<Frame> }

pub fn Swings.of(self, bell: Bell) -> [Frame] {
  match bell {
    :treble => @treble
    :middle => @middle
    :tenor => @tenor
  }
}

pub type Peal {
  pub readonly plan: Plan,
  pub readonly swings: Swings,
  pub readonly strokes: List<Stroke>,
  // The milliseconds until the last bell is still.
  pub readonly length: Size,
}
  // The strokes are the meetings of clappers and bells: all of them, once each, and in order.
  claim every stroke in @strokes { is_genuine(stroke, @swings.of(stroke.bell)) }
  claim every bell: Bell {
    every at in 0..@swings.of(bell).size {
      if meets_at(@swings.of(bell), at) { @strokes.any(it => it.bell == bell and it.at == at) }
    }
  }
  claim every later in 0..@strokes.size {
    every earlier in 0..later {
      @strokes[earlier].at <= @strokes[later].at and @strokes[earlier] != @strokes[later]
    }
  }
  claim every bell: Bell { @swings.of(bell).size <= @length }

pub fn Peal.new(plan: Plan) -> Peal {
  claim result.plan == plan

  swings = Swings {
    treble: swing(:treble, plan.treble),
    middle: swing(:middle, plan.middle),
    tenor: swing(:tenor, plan.tenor),
  }

  var strokes =
    listen(:treble, swings.treble) + listen(:middle, swings.middle) + listen(:tenor, swings.tenor)
  strokes.sort_by(stroke => stroke.at)
  length = max(swings.treble.size, max(swings.middle.size, swings.tenor.size))
  Peal { plan, swings, strokes, length }
}

// Where a bell and its clapper are at a moment. Once they've stopped, they hang straight down.
pub fn Peal.frame(self, bell: Bell, at: Size) -> Frame {
  @swings.of(bell).get(at) else Frame { angle: 0.0, lean: 0, speed: 0 }
}
