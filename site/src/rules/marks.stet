// Pencil marks: where a bell's strokes will fall, once the notebook has its height and clapper.
import ./bells { Bell, Plan, Setting }
import ./motion { swing }
import ./notebook { Notebook }
import ./peal { Peal }
import ./strokes { Stroke, delayed, is_genuine, listen, merged }

// What the notebook can foretell of one bell, were it to go at once. The strokes are worked out
// afresh, since the notebook has only their count, and an old one may be one short.
pub type Forecast = down | unheard | known(List<Stroke>)

pub fn forecast(notebook: Notebook, bell: Bell, setting: Setting) -> Forecast {
  claim (result == :unheard) == (setting.height > 0 and notebook.count(bell, setting) is none)

  if setting.height == 0 { return :down }
  if notebook.count(bell, setting) is none { return :unheard }
  :known(listen(bell, swing(bell, setting)))
}

fn Forecast.strokes(self) -> [Stroke] {
  match self {
    :known(strokes) => strokes
    :down | :unheard => []
  }
}

// Whether a mark is one of these strokes, once they're put off until `start`.
spec fn is_among(mark: Stroke, strokes: [Stroke], start: Int) -> Bool {
  strokes.any(
    it => it.bell == mark.bell and it.at + start == mark.at and it.loudness == mark.loudness
  )
}

// A forecast is slow to make, and this is quick, so the marks can follow a wait as it's dragged.
pub fn place(treble: Forecast, middle: Forecast, tenor: Forecast, plan: Plan) -> List<Stroke> {
  claim every mark: Stroke {
    result.has(mark)
      == (is_among(mark, treble.strokes(), plan.start(:treble))
        or is_among(mark, middle.strokes(), plan.start(:middle))
        or is_among(mark, tenor.strokes(), plan.start(:tenor)))
  }

  merged(
    delayed(treble.strokes(), plan.start(:treble)),
    delayed(middle.strokes(), plan.start(:middle)),
    delayed(tenor.strokes(), plan.start(:tenor)),
  )
}

// There's a mark just where a peal on the same plan has a stroke from a bell that's raised and in
// the notebook, and nowhere else.
pub proof fn marks_are_where_strokes_fall(notebook: Notebook, peal: Peal, mark: Stroke) {
  spec plan = peal.plan
  spec setting = plan.of(mark.bell)
  spec is_known = setting.height > 0 and notebook.count(mark.bell, setting) is not none
  spec treble = forecast(notebook, :treble, plan.treble)
  spec middle = forecast(notebook, :middle, plan.middle)
  spec tenor = forecast(notebook, :tenor, plan.tenor)

  claim if place(treble, middle, tenor, plan) returns marks {
    marks.has(mark) == (peal.strokes.has(mark) and is_known)
  }

  spec frames = peal.swings.of(mark.bell)
  spec start = plan.start(mark.bell)
  spec lane = forecast(notebook, mark.bell, setting).strokes()
  prove peal.strokes.has(mark) == is_genuine(mark, frames, start)
  prove if is_known { lane == listen(mark.bell, frames) } else { lane.is_empty() }
  prove is_among(mark, lane, start) == (is_known and is_genuine(mark, frames, start))
}
