import ./bells { Plan, Setting, Wait, height_step, highest, last_notch }
import ./motion { longest_swing }
import ./requests { Request }

// No peal lasts this many milliseconds.
pub const longest_peal = 6000 + longest_swing

// Every way that one bell can be set.
pub fn all_settings() -> List<Setting> {
  var settings = List<Setting>()
  for height in 0..=highest by height_step {
    for notch in 1..=last_notch { settings.push(Setting { height, notch }) }
  }

  settings
}

// One way to meet each request, as a height and a notch for each bell.
table answer(request: Request) -> [(Int, Int)] {
  :seven       => [(0, 1), (0, 1), (50, 12)]
  :knocks      => [(170, 1), (0, 1), (0, 1)]
  :steady      => [(0, 1), (0, 1), (110, 12)]
  :hush        => [(100, 8), (90, 6), (100, 7)]
  :duet        => [(80, 1), (0, 1), (90, 2)]
  :noon        => [(70, 2), (110, 4), (100, 4)]
  :gentle      => [(40, 12), (40, 9), (0, 1)]
  :ghost       => [(0, 1), (0, 1), (170, 9)]
  :wedding     => [(70, 3), (80, 3), (80, 4)]
  :angelus     => [(60, 1), (100, 4), (40, 11)]
  :firing      => [(80, 9), (40, 2), (70, 5)]
  :back_rounds => [(100, 6), (90, 3), (90, 4)]
}

table answer_waits(request: Request) -> [Wait; 3] {
  :angelus     => [0, 23, 26]
  :firing      => [0, 27, 23]
  :back_rounds => [9, 6, 0]
  else         => [0, 0, 0]
}

pub fn solution(request: Request) -> Plan {
  settings = answer(request).map(((height, notch)) => Setting { height, notch })
  Plan {
    treble: settings[0],
    middle: settings[1],
    tenor: settings[2],
    waits: answer_waits(request),
  }
}
