// The state of the tower: the open request, and how the bells are set.
import ./rules/bells { Bell, Height, Notch, Plan, Setting, Wait }
import ./rules/requests { Request }
import ./state/pealing
import ./state/save

// The request that's open, or none while the player rings for pleasure.
pub var request: Request? = save.next_request(none)
pub live next_request = save.next_request(@request)
pub live lowest = @request?.lowest else 0
pub live may_wait = @request?.may_wait else true

// A link's plan stands in for the player's own, unsaved, while they ring for pleasure.
var linked: Plan? = none
pub live borrowed = if @request is none { @linked } else { none }
pub live plan = @borrowed else save.plan(@request)

// The notebook shows the bell that was last touched, or else the first that's raised.
var touched: Bell? = none
pub live studied = @touched else Bell.all.first_where(it => @plan.of(it).height > 0) else :treble

// Whether the peal on show is over, and was rung with other settings than these.
pub live is_outdated =
  not pealing.is_ringing and pealing.latest is some(ringing) and ringing.peal.plan != @plan

pub fn choose(choice: Request?) {
  if choice == @request { return }
  pealing.clear()
  @touched = none
  @request = choice
}

pub fn borrow(shared: Plan) {
  choose(none)
  @linked = shared
}

pub fn keep_borrowed() {
  kept = @linked.take() else return
  save.keep_plan(none, kept)
}

pub fn give_back() {
  pealing.catch_bells()
  @linked = none
}

pub fn study(bell: Bell) { @touched = bell }

pub fn set_height(bell: Bell, height: Height) { adjust(bell, Setting { ..@plan.of(bell), height }) }

pub fn set_notch(bell: Bell, notch: Notch) { adjust(bell, Setting { ..@plan.of(bell), notch }) }

pub fn adjust(bell: Bell, setting: Setting) {
  var changed = copy @plan
  changed.set(bell, setting)
  change_plan(bell, changed)
}

pub fn set_wait(bell: Bell, wait: Wait) {
  var changed = copy @plan
  changed.set_wait(bell, wait)
  change_plan(bell, changed)
}

// Each bell gets one pull, so a change can't steer a peal. It ends it.
fn change_plan(bell: Bell, changed: Plan) {
  if changed == @plan { return }
  pealing.catch_bells()
  study(bell)
  if @borrowed is not none { @linked = changed } else { save.keep_plan(@request, changed) }
}

pub fn release_or_catch() {
  if pealing.is_ringing {
    pealing.catch_bells()
  } else if not @plan.is_all_down() {
    pealing.release(@plan, @request)
  }
}
