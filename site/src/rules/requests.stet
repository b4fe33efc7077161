// What the village asks for, and just what it takes to satisfy each request.
import json { Json }
import ./bells { Bell, Height, Plan }
import ./strokes { Stroke }

// `lowest` is how high each bell has to start, and `may_wait` is whether any may be held back. They
// limit the controls, and which peals are judged.
pub table Request | lowest: Height | may_wait: Bool {
  seven           | 0              | true
  knocks          | 0              | true
  steady          | 0              | true
  hush            | 90             | true
  duet            | 0              | true
  noon            | 0              | true
  gentle          | 0              | true
  ghost           | 0              | false
  wedding         | 0              | true
  angelus         | 0              | true
  firing          | 0              | true
  back_rounds     | 0              | true
}

pub Request is Json

pub fn Request.allows(self, plan: Plan) -> Bool {
  claim result == match self {
    :hush => min(plan.treble.height, min(plan.middle.height, plan.tenor.height)) >= 90
    :ghost => plan.waits == [0, 0, 0]
    else => true
  }

  Bell.all.all(bell => plan.of(bell).height >= @lowest and (@may_wait or plan.wait(bell) == 0))
}

// The milliseconds between a stroke and the one before it.
pub spec fn gap_before(strokes: [Stroke], i: Int) -> Int { strokes[i].at - strokes[i - 1].at }

// Strokes that are less than a tenth of a second apart are heard as a clash, and not as turns.
pub spec fn never_clash(strokes: [Stroke]) -> Bool {
  every i in 1..strokes.size { gap_before(strokes, i) >= 100 }
}

pub spec fn is_second_knock(strokes: [Stroke], i: Int) -> Bool {
  0 <= i < strokes.size
    and strokes[..i].any(first => first.bell == strokes[i].bell and strokes[i].at - first.at <= 400)
}

// Whether the three strokes from `first` have all three bells, within a tenth of a second.
pub spec fn is_volley(strokes: [Stroke], first: Int) -> Bool {
  strokes[first + 2].at - strokes[first].at <= 100 and every bell: Bell {
    any i in first..first + 3 { strokes[i].bell == bell }
  }
}

pub spec fn is_met(request: Request, strokes: [Stroke]) -> Bool {
  match request {
    :seven => strokes.size == 7
    :knocks => range_list(0, strokes.size).count(i => is_second_knock(strokes, i)) >= 3
    :steady => strokes.size >= 8
      and strokes.all(it => it.bell == :tenor)
      and every i in 1..strokes.size {
        every j in 1..strokes.size { gap_before(strokes, i) - gap_before(strokes, j) <= 300 }
      }
    :hush => strokes.size == 0
    :duet => strokes.size >= 6
      and never_clash(strokes)
      and (every i in 1..strokes.size { strokes[i].bell != strokes[i - 1].bell })
      and (every i in 2..strokes.size { strokes[i].bell == strokes[i - 2].bell })
    :noon => every bell: Bell { strokes.count(it => it.bell == bell) == 4 }
    :gentle => strokes.size >= 6 and strokes.all(it => it.loudness <= 20)
    :ghost => any i in 1..strokes.size { gap_before(strokes, i) >= 5000 }
    :wedding => strokes.size == 6
      and never_clash(strokes)
      and every i in 0..6 { Int(strokes[i].bell) == i % 3 }
    :angelus => strokes.size == 9
      and (every i in 0..9 { Int(strokes[i].bell) == i / 3 })
      and gap_before(strokes, 3) >= 1500
      and gap_before(strokes, 6) >= 1500
    :firing => strokes.size == 6 and is_volley(strokes, 0) and is_volley(strokes, 3)
    :back_rounds => strokes.size == 9
      and (every i in 0..9 { Int(strokes[i].bell) == 2 - i % 3 })
      and every i in 1..9 { gap_before(strokes, i) >= 200 }
  }
}
