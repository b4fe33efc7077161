import ./bells { Setting }
import ./helpers { down, solution, waiting }

test "three bells' strokes are merged in the order that they sound" {
  plan = Plan {
    treble: Setting { height: 70, notch: 3 },
    middle: Setting { height: 80, notch: 3 },
    tenor: Setting { height: 80, notch: 4 },
  }

  expect Peal(plan).strokes.map(it => it.bell)
    == [Bell.treble, :middle, :tenor, :treble, :middle, :tenor]
}

test "strokes in the same millisecond are all kept, from the highest bell to the lowest" {
  peal = Peal(waiting(Plan(Setting(80, 9), Setting(40, 2), Setting(70, 5)), [0, 27, 23]))
  expect peal.strokes.map(it => (it.bell, it.at)) == [
    (Bell.tenor, 3928), (:treble, 4017), (:middle, 4017),
    (:tenor, 4733), (:middle, 4736), (:treble, 4822),
  ]
}

// These came from a separate program in another language, with the same equations.
test "the times of a known peal" {
  peal = Peal(Plan { treble: down, middle: down, tenor: Setting { height: 60, notch: 12 } })
  expect peal.strokes.map(it => it.at) == [2464, 3378, 4586, 5681, 6772, 7896, 9002, 10108]
  expect peal.frame(:tenor, 2464).lean.abs() == 2800
  expect peal.frame(:treble, 2464).angle == 0.0
}

test "the times of the solutions to the Angelus and to back rounds" {
  expect Peal(solution(:angelus)).strokes.map(it => it.at)
    == [394, 850, 2019, 3554, 4726, 5727, 7250, 8201, 9208]
  expect Peal(solution(:back_rounds)).strokes.map(it => it.at)
    == [1337, 1747, 2148, 2684, 2946, 3153, 3708, 3922, 4150]
}

test "a wait moves its own bell's strokes, and changes nothing else about them" (plan: Plan) {
  (late, prompt) = (Peal(plan), Peal(waiting(plan, [0, 0, 0])))
  for i, bell in Bell.all {
    expect late.strokes
        .filter(it => it.bell == bell)
        .map(it => (it.at - 100 * plan.waits[i], it.loudness))
      == prompt.strokes.filter(it => it.bell == bell).map(it => (Int(it.at), it.loudness))
  }
}

test "a waiting bell stays at its height with its clapper in the middle, and then swings as ever" {
  plan = Plan(down, Setting(50, 11), down)
  (late, prompt) = (Peal(waiting(plan, [0, 15, 0])), Peal(plan))
  for at in 0..=1500 {
    frame = late.frame(:middle, at)
    expect frame.angle.is_near(50.0, 1e-9) and frame.lean == 0
  }

  for at in 0..=prompt.length {
    expect late.frame(:middle, 1500 + at) == prompt.frame(:middle, at)
  }

  expect late.length == prompt.length + 1500
}

test "a bell that's down never lengthens the peal" {
  plan = Plan(down, Setting(10, 1), down)
  expect Peal(waiting(plan, [60, 0, 60])).length == Peal(plan).length < 6000
}

test "the longest peal is the Tenor's, from the top and after the longest wait" {
  peal = Peal(waiting(Plan(down, down, Setting(170, 13)), [0, 0, 60]))
  expect peal.strokes.size == 17 and (peal.strokes[0].at, peal.strokes[16].at) == (8105, 24_915)
  expect 26_650 <= peal.length < 26_750
}
