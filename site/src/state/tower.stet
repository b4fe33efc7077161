// How the bells are set, and letting them go.
import ../rules/bells { Bell, Height, Notch, Plan, Setting, Wait }
import ./desk
import ./link_bells
import ./notebook_page
import ./pealing
import ./save

pub live plan = link_bells.in_use else save.plan(desk.request)

// Whether the peal on show is over, and was rung with other settings than these.
pub live is_outdated =
  not pealing.is_ringing and pealing.latest is some(ringing) and ringing.peal.plan != @plan

pub fn set_height(bell: Bell, height: Height) { adjust(bell, Setting { ..@plan.of(bell), height }) }

pub fn set_notch(bell: Bell, notch: Notch) { adjust(bell, Setting { ..@plan.of(bell), notch }) }

pub fn adjust(bell: Bell, setting: Setting) {
  var changed = copy @plan
  changed.set(bell, setting)
  change_plan(bell, changed)
}

pub fn set_wait(bell: Bell, wait: Wait) {
  var changed = copy @plan
  changed.set_wait(bell, wait)
  change_plan(bell, changed)
}

// Each bell gets one pull, so a change can't steer a peal. It ends it.
fn change_plan(bell: Bell, changed: Plan) {
  if changed == @plan { return }
  pealing.catch_bells()
  notebook_page.turn_to(bell)
  if link_bells.in_use is not none {
    link_bells.change(changed)
  } else {
    save.keep_plan(desk.request, changed)
  }
}

pub fn release_or_catch() {
  if pealing.is_ringing {
    pealing.catch_bells()
  } else if not @plan.is_all_down() {
    pealing.release(@plan, desk.request)
  }
}
