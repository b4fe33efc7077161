// One sentence on how the peal went, or on what to do next.
import ../rules/ringing { Ringing }
import ../state/desk
import ../state/pealing
import ../state/tower
import ../words { explain, stroke_count }

fn sentence() -> Text {
  if pealing.is_ringing { return "Listen…" }
  if tower.plan.is_all_down() { return "Raise at least one bell." }
  ringing = pealing.latest else return "Drag a bell, its rope or its clapper, and then release."
  if tower.is_outdated { "Last peal: {outcome(ringing)}" } else { outcome(ringing) }
}

fn outcome(ringing: Ringing) -> Text {
  count = stroke_count(pealing.struck.size)
  match pealing.verdict {
    :met => "Just what was asked for!"
    :missed(fault) => explain(fault, pealing.struck)
    none if ringing.is_over() => "That was {count}."
    none if desk.request is none => "Caught after {count}."
    none => "Caught after {count}. Only a peal that rings to its end is judged."
  }
}

pub view Status() {
  live verdict = if tower.plan.is_all_down() { none } else { pealing.verdict }

  <p role="status" class.met={@verdict == :met} class.missed={@verdict is :missed(_)}>
    {sentence()}
  </p>
}
