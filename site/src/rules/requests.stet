// What the village asks for, and just what it takes to satisfy each request.
import json { Json }
import ./bells { Bell, Height, Plan }
import ./strokes { Stroke }

// `lowest` is how high each bell has to start. It limits the controls, and which peals are judged.
pub table Request | lowest: Height {
  seven           | 0
  knocks          | 0
  steady          | 0
  hush            | 90
  duet            | 0
  noon            | 0
  gentle          | 0
  ghost           | 0
  wedding         | 0
}

pub Request is Json

pub fn Request.allows(self, plan: Plan) -> Bool {
  claim result
    == (self != :hush or min(plan.treble.height, min(plan.middle.height, plan.tenor.height)) >= 90)

  Bell.all.all(bell => plan.of(bell).height >= @lowest)
}

// The milliseconds between a stroke and the one before it.
pub spec fn wait_before(strokes: [Stroke], i: Int) -> Int { strokes[i].at - strokes[i - 1].at }

// Strokes that are less than a tenth of a second apart are heard as a clash, and not as turns.
pub spec fn never_clash(strokes: [Stroke]) -> Bool {
  every i in 1..strokes.size { wait_before(strokes, i) >= 100 }
}

pub spec fn is_second_knock(strokes: [Stroke], i: Int) -> Bool {
  0 <= i < strokes.size
    and strokes[..i].any(first => first.bell == strokes[i].bell and strokes[i].at - first.at <= 400)
}

pub spec fn is_met(request: Request, strokes: [Stroke]) -> Bool {
  match request {
    :seven => strokes.size == 7
    :knocks => range_list(0, strokes.size).count(i => is_second_knock(strokes, i)) >= 3
    :steady => strokes.size >= 8
      and strokes.all(it => it.bell == :tenor)
      and every i in 1..strokes.size {
        every j in 1..strokes.size { wait_before(strokes, i) - wait_before(strokes, j) <= 300 }
      }
    :hush => strokes.size == 0
    :duet => strokes.size >= 6
      and never_clash(strokes)
      and (every i in 1..strokes.size { strokes[i].bell != strokes[i - 1].bell })
      and (every i in 2..strokes.size { strokes[i].bell == strokes[i - 2].bell })
    :noon => every bell: Bell { strokes.count(it => it.bell == bell) == 4 }
    :gentle => strokes.size >= 6 and strokes.all(it => it.loudness <= 20)
    :ghost => any i in 1..strokes.size { wait_before(strokes, i) >= 5000 }
    :wedding => strokes.size == 6
      and never_clash(strokes)
      and every i in 0..6 { Int(strokes[i].bell) == i % 3 }
  }
}
