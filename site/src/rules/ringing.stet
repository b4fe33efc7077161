// How far a peal has been played.
import ./bells { Bell }
import ./peal { Peal }
import ./strokes { Stroke }

pub type Ringing {
  pub readonly peal: Frozen<Peal>,
  // The milliseconds that have been played.
  pub readonly elapsed: Size = 0,
  struck_count: Size = 0,
}
  claim @elapsed <= @peal.length and @struck_count <= @peal.strokes.size
  // A stroke has been struck if, and only if, its moment has passed.
  claim every i, stroke in @peal.strokes { (i < @struck_count) == (stroke.at < @elapsed) }

pub fn Ringing.new(take peal: Peal) -> Ringing {
  claim identical(result.peal, Frozen.of(peal))
  claim result.elapsed == 0 and result.struck().is_empty()

  Ringing { peal: Frozen.of(peal) }
}

// The strokes so far. They include any that `finish` skipped, which never sounded.
pub fn Ringing.struck(self) -> [Stroke] { @peal.strokes[..@struck_count] }

pub fn Ringing.is_over(self) -> Bool {
  // Nothing is left to sound, so a count that was right along the way can't pass for the whole.
  claim if result { @struck() == @peal.strokes }

  // It ends when the last of its swings does, and no sooner or later.
  claim result == every bell: Bell {
    @peal.plan.start(bell) + @peal.swings.of(bell).size <= @elapsed
  }

  @elapsed == @peal.length
}

// Plays on, and returns the strokes that have to sound now.
pub fn Ringing.advance(edit self, milliseconds: Size) -> List<Stroke> {
  // However the time is cut into frames, no stroke is dropped or repeated.
  claim @struck() == (old self).struck() + result
  claim @elapsed == min(old @elapsed + milliseconds, @peal.length)
  claim identical(@peal, old @peal)

  first = @struck_count
  @elapsed += min(milliseconds, @peal.length - @elapsed)
  while @struck_count < @peal.strokes.size and @peal.strokes[@struck_count].at < @elapsed {
    @struck_count += 1
  }

  @peal.strokes[first..@struck_count]
}

// Skips to the end. The strokes on the way count as struck, but aren't handed out to be sounded.
pub fn Ringing.finish(edit self) {
  claim identical(@peal, old @peal) and @is_over()

  // No moment is better than another to finish at: all that's judged is the whole peal.
  claim @struck() == (old @peal).strokes

  @elapsed = @peal.length
  @struck_count = @peal.strokes.size
}
