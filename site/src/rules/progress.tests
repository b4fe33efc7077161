import ./helpers { played, solution, waiting }
import ./peal { Peal }

test "no request is met by the bells that it opens with" (request: Request) {
  expect verdict(request, played(Progress().plan(request))) is :missed(_)
}

test "a peal that's cut short earns nothing, even with just seven strokes so far" {
  var progress = Progress()
  ringing = played(progress.plan(:seven), milliseconds: 3500)
  expect ringing.struck().size == 7 and verdict(:seven, ringing) is none
  progress.record(:seven, ringing)
  expect progress.met.is_empty()
}

test "a request is earned once, only by its own peal, and outlasts a later miss" {
  var progress = Progress()
  progress.record(none, played(solution(:seven)))
  expect progress.met.is_empty()
  for plan in [solution(:seven), solution(:seven), solution(:noon)] {
    progress.record(:seven, played(plan))
    expect progress.met == [Request.seven]
  }
}

test "silence earns nothing if any one bell started below 90 degrees" {
  (bell, low) = (each(Bell.treble, Bell.middle, Bell.tenor), each(0, 10))
  var plan = solution(:hush), progress = Progress()
  plan.set(bell, Setting { ..plan.of(bell), height: low })
  ringing = played(plan)
  progress.record(:hush, ringing)
  expect ringing.peal.strokes.is_empty() and progress.met.is_empty()
  expect verdict(:hush, ringing) is none
}

test "silence counts from 90 degrees, and not from 80" {
  (height, met) = each((80, 0), (90, 1))
  var progress = Progress()
  ringing = played(Plan { ..solution(:hush), middle: Setting { height, notch: 6 } })
  progress.record(:hush, ringing)
  expect ringing.peal.strokes.is_empty() and progress.met.size == met
}

test "the ghost's silence earns nothing if any one bell waited" {
  (bell, tenths) = (each(Bell.treble, Bell.middle, Bell.tenor), each(0, 1, 60))
  var plan = Plan(Setting(20, 7), Setting(20, 7), solution(:ghost).tenor), progress = Progress()
  plan.set_wait(bell, tenths)
  ringing = played(plan)
  progress.record(:ghost, ringing)
  expect judge(:ghost, ringing.struck()) == :met and progress.met.has(:ghost) == (tenths == 0)
}

test "only the ghost's bells lose the waits that were saved" (request: Request?) {
  var progress = Progress()
  progress.set_plan(request, waiting(solution(:hush), [1, 30, 60]))
  expect progress.plan(request).waits == if request == :ghost { [0, 0, 0] } else { [1, 30, 60] }
}

test "a bell is noted only once its wait and its swing are over, and whatever its wait was" {
  plan = waiting(Plan(Setting(60, 1), down, Setting(170, 13)), [0, 0, 60])
  end = 6000 + Peal(waiting(plan, [0, 0, 0])).length
  var progress = Progress()
  progress.record(none, played(plan, milliseconds: end - 1))
  expect progress.notebook.count(:treble, plan.treble) == 3
  expect progress.notebook.count(:tenor, plan.tenor) is none
  progress.record(none, played(plan, milliseconds: end))
  expect progress.notebook.count(:tenor, plan.tenor) == 17
}

test "a plan's waits are saved with it" (plan: Plan) {
  var progress = Progress()
  progress.set_plan(:duet, plan)
  expect json.decode<Progress>(json.encode(progress)).plan(:duet) == plan
}

test "each request keeps its own plan" {
  var progress = Progress()
  progress.set_plan(:duet, solution(:duet))
  progress.set_plan(none, solution(:noon))
  expect progress.plan(:duet) == solution(:duet) and progress.plan(none) == solution(:noon)
  expect progress.plan(:seven) == Progress().plan(:seven)
}

test "the next request skips those that are met, and wraps round" {
  progress = Progress { met: [:seven, :steady, :wedding] }
  expect progress.next_request(none) == :knocks
  expect progress.next_request(:knocks) == :hush
  expect progress.next_request(:ghost) == :angelus
  expect progress.next_request(:back_rounds) == :knocks
  expect Progress { met: Request.all }.next_request(:duet) is none
}
