import ./bells { Setting }
import ./helpers { down, waiting }

test "a wait moves its own bell's strokes, and changes nothing else about them" (plan: Plan) {
  (late, prompt) = (Peal(plan), Peal(waiting(plan, [0, 0, 0])))
  for i, bell in Bell.all {
    expect late.strokes
        .filter(it => it.bell == bell)
        .map(it => (it.at - 100 * plan.waits[i], it.loudness))
      == prompt.strokes.filter(it => it.bell == bell).map(it => (Int(it.at), it.loudness))
  }
}

test "a waiting bell stays at its height with its clapper in the middle, and then swings as ever" {
  plan = Plan(down, Setting(50, 11), down)
  (late, prompt) = (Peal(waiting(plan, [0, 15, 0])), Peal(plan))
  for at in 0..=1500 {
    frame = late.frame(:middle, at)
    expect frame.angle.is_near(50.0, 1e-9) and frame.lean == 0
  }

  for at in 0..=prompt.length {
    expect late.frame(:middle, 1500 + at) == prompt.frame(:middle, at)
  }

  expect late.length == prompt.length + 1500
}

test "a bell that's down never lengthens the peal" {
  plan = Plan(down, Setting(10, 1), down)
  expect Peal(waiting(plan, [60, 0, 60])).length == Peal(plan).length < 6000
}

test "strokes in the same millisecond are all kept, from the highest bell to the lowest" {
  peal = Peal(waiting(Plan(Setting(80, 9), Setting(40, 2), Setting(70, 5)), [0, 27, 23]))
  expect peal.strokes.map(it => (it.bell, it.at)) == [
    (Bell.tenor, 3928), (:treble, 4017), (:middle, 4017),
    (:tenor, 4733), (:middle, 4736), (:treble, 4822),
  ]
}

test "the longest peal is the Tenor's, from the top and after the longest wait" {
  peal = Peal(waiting(Plan(down, down, Setting(170, 13)), [0, 0, 60]))
  expect peal.strokes.size == 17 and (peal.strokes[0].at, peal.strokes[16].at) == (8105, 24_915)
  expect 26_650 <= peal.length < 26_750
}
