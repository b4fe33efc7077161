import ./bells { Plan, Setting }
import ./helpers { down, longest_peal }

type FrameGap = Int where 0 <= it <= 3000

test "a stroke sounds once its moment has passed, and not before" {
  plan = Plan { treble: down, middle: down, tenor: Setting { height: 60, notch: 12 } }
  var ringing = Ringing(Peal(plan))
  expect ringing.advance(2464).is_empty()
  expect ringing.advance(1).map(it => it.at) == [2464]
  expect ringing.advance(0).is_empty()
  expect ringing.advance(2200).map(it => it.at) == [3378, 4586]
  expect not ringing.is_over()
}

test "a peal sounds the same however uneven the frames are" (plan: Plan, gaps: List<FrameGap>) {
  var ringing = Ringing(Peal(plan)), sounded = List<Stroke>()
  for gap in gaps { sounded.append(ringing.advance(gap)) }
  sounded.append(ringing.advance(longest_peal))
  expect ringing.is_over() and sounded == Peal(plan).strokes
}

test "finishing at any moment leaves a peal as playing it out does" (plan: Plan, at: u16) {
  var finished = Ringing(Peal(plan))
  _ = finished.advance(at)
  var played = copy finished
  _ = played.advance(longest_peal)
  finished.finish()
  expect finished.elapsed == played.elapsed and finished.struck() == played.struck()
  expect finished.advance(longest_peal).is_empty()
}
