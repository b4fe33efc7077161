import json
import ./helpers { played, waiting }
import ./peal { Peal }

fn marks(notebook: Notebook, plan: Plan) -> List<Stroke> {
  lanes = Bell.all.map(bell => forecast(notebook, bell, plan.of(bell)))
  place(lanes[0], lanes[1], lanes[2], plan)
}

test "after a peal, the bells that keep their settings are marked just as they'll ring" (
  first: Plan,
  other: Plan,
  keeps: [Bool; 3],
) {
  var notebook = Notebook(), second = copy other
  notebook.record(played(first))
  for i, bell in Bell.all {
    if keeps[i] { second.set(bell, first.of(bell)) }
  }

  expect marks(notebook, second)
    == Peal(second).strokes.filter(it => second.of(it.bell) == first.of(it.bell))
}

test "an old count that's one short still gets all of its marks" {
  notebook = json.decode<Notebook>(`{"counts":{"middle 50 11":7}}`)
  plan = waiting(Plan(Setting(50, 11), Setting(50, 11), Setting(0, 11)), [0, 15, 60])
  expect marks(notebook, plan).map(it => it.at)
    == [3724, 4501, 5479, 6478, 7451, 8434, 9404, 10_363]
  expect forecast(notebook, :treble, plan.treble) == :unheard
  expect forecast(notebook, :tenor, plan.tenor) == :down
}
