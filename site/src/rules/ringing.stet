// How far a peal has been played.
import ./bells { Bell }
import ./peal { Peal }
import ./strokes { Stroke }

pub type Ringing {
  pub readonly peal: Frozen<Peal>,
  // The milliseconds that have been played.
  pub readonly elapsed: Size = 0,
  heard_count: Size = 0,
}
  claim @elapsed <= @peal.length and @heard_count <= @peal.strokes.size
  // A stroke has been heard if, and only if, its moment has passed.
  claim every i, stroke in @peal.strokes { (i < @heard_count) == (stroke.at < @elapsed) }

pub fn Ringing.new(take peal: Peal) -> Ringing {
  claim identical(result.peal, Frozen.of(peal))
  claim result.elapsed == 0 and result.heard().is_empty()

  Ringing { peal: Frozen.of(peal) }
}

pub fn Ringing.heard(self) -> [Stroke] { @peal.strokes[..@heard_count] }

pub fn Ringing.is_over(self) -> Bool {
  // Nothing is left to sound, so a count that was right along the way can't pass for the whole.
  claim if result { @heard() == @peal.strokes }

  // It ends when the last of its swings does, and no sooner or later.
  claim result == every bell: Bell {
    @peal.plan.start(bell) + @peal.swings.of(bell).size <= @elapsed
  }

  @elapsed == @peal.length
}

// Plays on, and returns the strokes that have to sound now.
pub fn Ringing.advance(edit self, milliseconds: Size) -> List<Stroke> {
  // However the time is cut into frames, no stroke is dropped or repeated.
  claim @heard() == (old self).heard() + result
  claim @elapsed == min(old @elapsed + milliseconds, @peal.length)
  claim identical(@peal, old @peal)

  first = @heard_count
  @elapsed += min(milliseconds, @peal.length - @elapsed)
  while @heard_count < @peal.strokes.size and @peal.strokes[@heard_count].at < @elapsed {
    @heard_count += 1
  }

  @peal.strokes[first..@heard_count]
}

// Skips to the end. The strokes on the way count as heard, but aren't handed out to be sounded.
pub fn Ringing.finish(edit self) {
  claim identical(@peal, old @peal) and @is_over()

  // No moment is better than another to finish at: all that's judged is the whole peal.
  claim @heard() == (old @peal).strokes

  @elapsed = @peal.length
  @heard_count = @peal.strokes.size
}
