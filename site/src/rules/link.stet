// A plan as a few characters in an address, such as "70.2-110.4.15-50.12". Each bell has its height
// and its notch, and then its wait, unless that's 0.
import ./bells { Bell, Height, Notch, Plan, Setting, Wait }

pub fn write(plan: Plan) -> Text {
  Bell.all.map(bell => write_bell(plan.of(bell), plan.wait(bell))).join("-")
}

fn write_bell(setting: Setting, wait: Wait) -> Text {
  "{setting.height}.{setting.notch}" + if wait == 0 { "" } else { ".{wait}" }
}

pub fn read(text: Str) -> Plan? {
  [first, second, third] = text.split('-').list() else return none
  (treble, middle, tenor) = (try read_bell(first), try read_bell(second), try read_bell(third))
  Plan { treble: treble.0, middle: middle.0, tenor: tenor.0, waits: [treble.1, middle.1, tenor.1] }
}

fn read_bell(text: Str) -> (Setting, Wait)? {
  (height, some(rest)) = text.cut('.') else return none
  (notch, wait) = rest.cut('.')
  setting = Setting(try Height.of(try height.to_int()), try Notch.of(try notch.to_int()))
  (setting, try Wait.of(try (wait else "0").to_int()))
}

test "a plan reads back as it was written" (plan: Plan) { expect read(write(plan)) == plan }

test "a plan that the controls couldn't set is refused" {
  expect read("170.13-0.1-50.12") is not none
  expect read(each("", "70.2-110.4", "70.2-110.4-50.12-0.1", "70.2-110.4-50")) is none
  expect read("{each("180.1", "75.1", "70.0", "70.14", "x.1")}-110.4-50.12") is none
}

test "a wait is a third number, from 0 to 60" {
  expect read("70.2.60-110.4.0-50.12.1")?.waits == [60, 0, 1]
  expect read("70.2-110.4.{each("61", "-1", "", "x", "1.5")}-50.12") is none
}
