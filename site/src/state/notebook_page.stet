// Which bell's page the notebook is open at.
import ../rules/bells { Bell, Plan }

var turned_to: Bell? = none

// The bell that was last set or picked, or else the first that's raised.
pub fn shown(plan: Plan) -> Bell {
  @turned_to else Bell.all.first_where(it => plan.of(it).height > 0) else :treble
}

pub fn turn_to(bell: Bell) { @turned_to = bell }

pub fn forget() { @turned_to = none }
