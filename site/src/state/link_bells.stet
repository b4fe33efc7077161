// The bells that came in a link. They stand in for the player's own, unsaved, on the last tab.
import ../rules/bells { Plan }
import ./desk
import ./pealing
import ./save

// These are remembered whichever letter is open, until the player saves them or gives them back.
var remembered: Plan? = none

// The same bells, but only while the last tab is open.
pub live in_use = if desk.request is none { @remembered } else { none }

pub fn receive(plan: Plan) {
  desk.choose(none)
  @remembered = plan
}

pub fn change(plan: Plan) { @remembered = plan }

pub fn save_as_own() {
  plan = @remembered.take() else return
  save.keep_plan(none, plan)
}

pub fn give_back() {
  pealing.catch_bells()
  @remembered = none
}
