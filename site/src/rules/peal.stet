// A peal is all that follows from one release of the three bells. It's worked out in full at the
// release, so it's the same at any frame rate, and is then played out by a Ringing.
import ./bells { Bell, Plan }
import ./motion { Frame, swing }
import ./strokes { Stroke, delayed, is_genuine, listen, meets_at, merged, precedes }

// Each bell's frames, from the end of its wait.
pub type Swings { treble: List<Frame>, middle: List<Frame>, tenor: List<Frame> }

pub fn Swings.of(self, bell: Bell) -> [Frame] {
  match bell {
    :treble => @treble
    :middle => @middle
    :tenor => @tenor
  }
}

pub type Peal {
  pub readonly plan: Plan,
  pub readonly swings: Swings,
  pub readonly strokes: List<Stroke>,
  // The milliseconds until the last bell is still.
  pub readonly length: Size,
}
  // Each bell swings as itself, from its own setting.
  claim every bell: Bell { identical(@swings.of(bell), swing(bell, @plan.of(bell))[..]) }
  // The strokes are the meetings of clappers and bells: all of them, once each, and in order.
  claim every stroke in @strokes {
    is_genuine(stroke, @swings.of(stroke.bell), @plan.start(stroke.bell))
  }
  claim every bell: Bell {
    every at in 0..@swings.of(bell).size {
      if meets_at(@swings.of(bell), at) {
        @strokes.any(it => it.bell == bell and it.at == @plan.start(bell) + at)
      }
    }
  }
  claim every later in 0..@strokes.size {
    every earlier in 0..later { precedes(@strokes[earlier], @strokes[later]) }
  }
  // It lasts just until its last swing has ended.
  claim every bell: Bell { @plan.start(bell) + @swings.of(bell).size <= @length }
  claim any bell: Bell { @plan.start(bell) + @swings.of(bell).size == @length }

pub fn Peal.new(plan: Plan) -> Peal {
  claim result.plan == plan

  swings = Swings {
    treble: swing(:treble, plan.treble),
    middle: swing(:middle, plan.middle),
    tenor: swing(:tenor, plan.tenor),
  }

  strokes = merged(
    delayed(listen(:treble, swings.treble), plan.start(:treble)),
    delayed(listen(:middle, swings.middle), plan.start(:middle)),
    delayed(listen(:tenor, swings.tenor), plan.start(:tenor)),
  )

  ends = Bell.all.map(bell => plan.start(bell) + swings.of(bell).size)
  Peal { plan, swings, strokes, length: max(ends[0], max(ends[1], ends[2])) }
}

// The milliseconds from the release until a bell and its clapper have finished.
pub fn Peal.end(self, bell: Bell) -> Size { @plan.start(bell) + @swings.of(bell).size }

// Where a bell and its clapper are at a moment. While they wait, they're as they were set, and once
// they've stopped, they hang straight down.
pub fn Peal.frame(self, bell: Bell, at: Size) -> Frame {
  // The picture is drawn from the same frames that the strokes were found in.
  spec start = @plan.start(bell)
  claim if start <= at < @end(bell) { identical(result, @swings.of(bell)[at - start]) }
  claim if at < start { identical(result, @swings.of(bell)[0]) }

  @swings.of(bell).get(max(at - @plan.start(bell), 0)) else Frame { angle: 0.0, lean: 0, speed: 0 }
}

// What a listener would notice if a peal went wrong. The rim is at 28°, and these use none of the
// definitions in strokes.stet, so a slip there can't hide one here.
pub proof fn no_false_strokes(peal: Peal, first: Stroke, second: Stroke) {
  require peal.strokes.has(first), peal.strokes.has(second)

  // No stroke sounds while the picture shows its clapper off the rim.
  claim peal.frame(first.bell, first.at).lean.abs() == 2800

  // One rest never gives two strokes: between them, the clapper was over 2° from the rim.
  claim if first.bell == second.bell and first.at < second.at {
    any at in first.at..second.at { peal.frame(first.bell, at).lean.abs() < 2600 }
  }

  // No bell strikes while it's waiting.
  claim if peal.plan.of(first.bell).height > 0 { first.at >= 100 * peal.plan.wait(first.bell) }

  if first.bell == second.bell and first.at < second.at {
    spec frames = peal.swings.of(first.bell)
    spec start = peal.plan.start(first.bell)
    prove every at in first.at - start..second.at - start {
      peal.frame(first.bell, at + start).lean == frames[at].lean
    }
  }
}

// A wait only moves a bell's strokes, whatever the other two are doing.
pub proof fn a_wait_only_moves_strokes(prompt: Peal, late: Peal, stroke: Stroke, moved: Stroke) {
  spec bell = stroke.bell

  require prompt.plan.of(bell) == late.plan.of(bell), late.plan.of(bell).height > 0
  require prompt.plan.wait(bell) == 0
  require moved.bell == bell, moved.loudness == stroke.loudness
  require moved.at == stroke.at + 100 * late.plan.wait(bell)

  claim late.strokes.has(moved) == prompt.strokes.has(stroke)
}

// The wait of a bell that's down has no part in how long a peal lasts.
pub proof fn only_raised_bells_wait(one: Peal, other: Peal) {
  require every bell: Bell {
    one.plan.of(bell) == other.plan.of(bell)
      and (one.plan.of(bell).height == 0 or one.plan.wait(bell) == other.plan.wait(bell))
  }

  claim one.length == other.length
}
