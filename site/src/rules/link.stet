// A plan as a few characters in an address, such as "70.2-110.4-50.12".
import ./bells { Bell, Height, Notch, Plan, Setting }

pub fn write(plan: Plan) -> Text {
  Bell.all.map(bell => "{plan.of(bell).height}.{plan.of(bell).notch}").join("-")
}

pub fn read(text: Str) -> Plan? {
  [treble, middle, tenor] = text.split('-').list() else return none
  Plan(try read_setting(treble), try read_setting(middle), try read_setting(tenor))
}

fn read_setting(text: Str) -> Setting? {
  (height, some(notch)) = text.cut('.') else return none
  Setting(try Height.of(try height.to_int()), try Notch.of(try notch.to_int()))
}

test "a plan reads back as it was written" (plan: Plan) { expect read(write(plan)) == plan }

test "a plan that the controls couldn't set is refused" {
  expect read("170.13-0.1-50.12") is not none
  expect read(each("", "70.2-110.4", "70.2-110.4-50.12-0.1", "70.2-110.4-50")) is none
  expect read("{each("180.1", "75.1", "70.0", "70.14", "x.1")}-110.4-50.12") is none
}
