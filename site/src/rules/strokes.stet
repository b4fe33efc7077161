// Which moments of a swing are strokes, and how loud each is.
import ./bells { Bell }
import ./motion { Frame, rim }

pub const loudest = 100
pub type Loudness = Int where 1 <= it <= loudest

// `at` is in milliseconds. In one bell's swing it's the number of the stroke's frame, and in a peal
// it counts from the release.
pub data Stroke { bell: Bell, at: Size, loudness: Loudness }

// Strokes in the same millisecond count in the order Treble, Middle, Tenor.
pub spec fn precedes(first: Stroke, second: Stroke) -> Bool {
  first.at < second.at or (first.at == second.at and Int(first.bell) < Int(second.bell))
}

pub fn delayed(strokes: [Stroke], milliseconds: Size) -> List<Stroke> {
  strokes.map(stroke => Stroke { ..stroke, at: stroke.at + milliseconds })
}

pub fn merged(treble: [Stroke], middle: [Stroke], tenor: [Stroke]) -> List<Stroke> {
  var strokes = treble + middle + tenor
  strokes.sort_by(stroke => (stroke.at, Int(stroke.bell)))
  strokes
}

// A clapper that comes to rest makes ever smaller bounces first. They all belong to one stroke, so
// it has to get this far from the rim, which is two degrees, before it can strike again.
const clearance = 200

// Each step of loudness takes this many centimeters a second of impact.
const speed_per_step = 3

pub spec fn touches(frame: Frame) -> Bool { frame.lean == rim or frame.lean == -rim }

pub spec fn is_clear(frame: Frame) -> Bool { clearance - rim < frame.lean < rim - clearance }

// Whether the clapper has swung clear before frame `at`, and hasn't touched the rim since.
pub spec fn is_free(frames: [Frame], at: Int) -> Bool {
  any left in 0..at {
    is_clear(frames[left]) and every since in left..at { not touches(frames[since]) }
  }
}

pub spec fn meets_at(frames: [Frame], at: Int) -> Bool {
  0 <= at < frames.size and touches(frames[at]) and is_free(frames, at)
}

pub fn loudness_of(speed: Size) -> Loudness { min(1 + speed / speed_per_step, loudest) }

pub proof fn harder_is_louder(gentle: Size, hard: Size) {
  claim if gentle <= hard { loudness_of(gentle) <= loudness_of(hard) }
  claim if gentle + 3 <= hard <= 297 { loudness_of(gentle) < loudness_of(hard) }
}

// Whether the clapper met its bell at that moment, with the impact that gives that loudness. The
// first frame is at `start`.
pub spec fn is_genuine(stroke: Stroke, frames: [Frame], start: Int) -> Bool {
  at = stroke.at - start
  meets_at(frames, at) and stroke.loudness == loudness_of(frames[at].speed)
}

// Whether the strokes are in order, and the clapper swung clear between each one and the next.
spec fn are_separate(strokes: [Stroke], frames: [Frame]) -> Bool {
  every i in 1..strokes.size {
    any at in strokes[i - 1].at..strokes[i].at { is_clear(frames[at]) }
  }
}

pub fn listen(bell: Bell, frames: [Frame]) -> List<Stroke> {
  // There's a stroke whenever the clapper meets its bell, and at no other time.
  claim every stroke in result { stroke.bell == bell and is_genuine(stroke, frames, 0) }
  claim every at in 0..frames.size {
    if meets_at(frames, at) { result.any(it => it.at == at) }
  }

  // A clapper that lies or trembles on the rim can't run up the count.
  claim are_separate(result, frames)

  var strokes = List<Stroke>(), can_strike = false
  for at, frame in frames {
    invariant can_strike == is_free(frames, at)
    invariant every stroke in strokes {
      stroke.bell == bell and stroke.at < at and is_genuine(stroke, frames, 0)
    }

    gap = rim - frame.lean.abs()
    if gap > clearance {
      can_strike = true
    } else if gap == 0 and can_strike {
      strokes.push(Stroke { bell, at, loudness: loudness_of(frame.speed) })
      can_strike = false
    }
  }

  strokes
}
