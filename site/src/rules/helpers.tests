import ./bells { Plan, Setting, Wait, height_step, highest, last_notch }
import ./motion { longest_swing }
import ./peal { Peal }
import ./requests { Request }
import ./ringing { Ringing }

// No peal lasts this many milliseconds.
pub const longest_peal = 6000 + longest_swing

pub const down = Setting { height: 0, notch: 1 }

// Every way that one bell can be set.
pub fn all_settings() -> List<Setting> {
  var settings = List<Setting>()
  for height in 0..=highest by height_step {
    for notch in 1..=last_notch { settings.push(Setting { height, notch }) }
  }

  settings
}

pub fn waiting(plan: Plan, tenths: [Wait; 3]) -> Plan { Plan { ..plan, waits: tenths } }

// A peal that has been played for this long, or to its end.
pub fn played(plan: Plan, milliseconds: Size = longest_peal) -> Ringing {
  var ringing = Ringing(Peal(plan))
  _ = ringing.advance(milliseconds)
  ringing
}

// One way to meet each request.
pub table solution(request: Request) -> Plan {
  :seven       => Plan(down, down, Setting(50, 12))
  :knocks      => Plan(Setting(170, 1), down, down)
  :steady      => Plan(down, down, Setting(110, 12))
  :hush        => Plan(Setting(100, 8), Setting(90, 6), Setting(100, 7))
  :duet        => Plan(Setting(80, 1), down, Setting(90, 2))
  :noon        => Plan(Setting(70, 2), Setting(110, 4), Setting(100, 4))
  :gentle      => Plan(Setting(40, 12), Setting(40, 9), down)
  :ghost       => Plan(down, down, Setting(170, 9))
  :wedding     => Plan(Setting(70, 3), Setting(80, 3), Setting(80, 4))
  :angelus     => waiting(Plan(Setting(60, 1), Setting(100, 4), Setting(40, 11)), [0, 23, 26])
  :firing      => waiting(Plan(Setting(80, 9), Setting(40, 2), Setting(70, 5)), [0, 27, 23])
  :back_rounds => waiting(Plan(Setting(100, 6), Setting(90, 3), Setting(90, 4)), [9, 6, 0])
}
