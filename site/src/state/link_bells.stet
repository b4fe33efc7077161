// The bells that came in a link. They stand in for the player's own, unsaved, on the last tab.
import ../rules/bells { Plan }
import ./desk
import ./pealing
import ./save

// These are remembered whichever letter is open, until the player saves them or gives them back.
var remembered: Plan? = none

// The same bells, but only while the last tab is open.
pub live in_use = if desk.request is none { @remembered } else { none }

// Whether the player has gone back to their own bells, without saving the link's.
pub var is_given_back = false

pub fn receive(plan: Plan) {
  desk.choose(none)
  @remembered = plan
  @is_given_back = false
}

pub fn change(plan: Plan) { @remembered = plan }

pub fn save_as_own() {
  plan = @remembered.take() else return
  save.keep_plan(none, plan)
}

pub fn give_back() {
  pealing.catch_bells()
  @remembered = none
  @is_given_back = true
}
