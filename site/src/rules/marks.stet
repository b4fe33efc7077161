// Pencil marks: where a bell's strokes will fall, once the notebook has its height and clapper.
import ./bells { Bell, Plan, Setting }
import ./motion { swing }
import ./notebook { Notebook }
import ./strokes { Stroke, delayed, listen, merged }

// What the notebook can foretell of one bell, were it to go at once. The strokes are worked out
// afresh, since the notebook has only their count, and an old one may be one short.
pub type Forecast = down | unheard | known(List<Stroke>)

pub fn forecast(notebook: Notebook, bell: Bell, setting: Setting) -> Forecast {
  claim (result == :unheard) == (setting.height > 0 and notebook.count(bell, setting) is none)

  if setting.height == 0 { return :down }
  if notebook.count(bell, setting) is none { return :unheard }
  :known(listen(bell, swing(bell, setting)))
}

fn Forecast.strokes(self) -> [Stroke] {
  match self {
    :known(strokes) => strokes
    :down | :unheard => []
  }
}

// A forecast is slow to make, and this is quick, so the marks can follow a wait as it's dragged.
pub fn place(treble: Forecast, middle: Forecast, tenor: Forecast, plan: Plan) -> List<Stroke> {
  merged(
    delayed(treble.strokes(), plan.start(:treble)),
    delayed(middle.strokes(), plan.start(:middle)),
    delayed(tenor.strokes(), plan.start(:tenor)),
  )
}
