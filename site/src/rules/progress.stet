// What's kept between visits: the requests that have been met, the plans, and the notebook.
import json { Json }
import ./bells { Bell, Plan, Setting }
import ./judge { Verdict, judge }
import ./notebook { Notebook }
import ./requests { Request, is_met }
import ./ringing { Ringing }

// Wherever a request is optional, none means ringing for pleasure.
pub type Progress {
  pub readonly met: List<Request> = [],
  // Each request has its own plan, so a solution is still there when the player comes back to it.
  plans: Map<Text, Plan> = Map(),
  pub readonly notebook: Notebook = Notebook(),
}
  // Nothing earns or loses a request but a peal that's recorded.
  claim every method except [record] { @met == old @met }
  // Ending a peal changes no setting.
  claim every method except [set_plan] { identical(@plans, old @plans) }

pub Progress is Json

pub fn Progress.new() -> Progress {
  claim result.met.is_empty()

  Progress {}
}

pub fn Progress.plan(self, request: Request?) -> Plan {
  // Silence can't be had by leaving a bell down, nor a haunting by a wait, whatever was saved.
  claim if request is some(asked) { asked.allows(result) }

  var plan = @plans.get(key(request)) else opening(request)
  if request is some(asked) {
    plan.treble.height = max(plan.treble.height, asked.lowest)
    plan.middle.height = max(plan.middle.height, asked.lowest)
    plan.tenor.height = max(plan.tenor.height, asked.lowest)
    if not asked.may_wait { plan.waits = [0, 0, 0] }
  }

  plan
}

pub fn Progress.set_plan(edit self, request: Request?, plan: Plan) {
  // A plan that's allowed comes back as it was set, and no other request's is disturbed.
  claim if request?.allows(plan) else true { @plan(request) == plan }
  claim every other: Request? { other == request or @plan(other) == (old self).plan(other) }

  @plans[key(request)] = plan
}

pub fn Progress.record(edit self, request: Request?, ringing: Ringing) {
  // A request is earned by a peal that was rung for it and satisfies it, and is never lost.
  claim every other: Request {
    @met.has(other) == ((old @met).has(other) or (request == other and satisfies(other, ringing)))
  }

  // Nobody is thanked for silence who hardly swung a bell, or who made a sound.
  claim if @met.has(:hush) and not (old @met).has(:hush) {
    ringing.peal.strokes.is_empty() and every bell: Bell { ringing.peal.plan.of(bell).height >= 90 }
  }

  // Nor for a haunting, who held a bell back.
  claim if @met.has(:ghost) and not (old @met).has(:ghost) {
    every bell: Bell { ringing.peal.plan.start(bell) == 0 }
  }

  @notebook.record(ringing)
  asked = request else return
  if verdict(asked, ringing) == :met and not @met.has(asked) { @met.push(asked) }
}

// The first request that's still open, looking onward from `after` and then from the start.
pub fn Progress.next_request(self, after: Request?) -> Request? {
  open = Request.all.filter(request => not @met.has(request))
  open.first_where(request => after is some(last) and Int(request) > Int(last)) else open.first()
}

spec fn satisfies(request: Request, ringing: Ringing) -> Bool {
  ringing.is_over() and request.allows(ringing.peal.plan) and is_met(request, ringing.peal.strokes)
}

// There's no verdict until the bells are still, since one more stroke could change it. Nor is there
// one on bells that started lower or later than the request allows.
pub fn verdict(request: Request, ringing: Ringing) -> Verdict? {
  claim (result is none) == not (ringing.is_over() and request.allows(ringing.peal.plan))
  claim (result == :met) == satisfies(request, ringing)

  if not ringing.is_over() or not request.allows(ringing.peal.plan) { return none }
  judge(request, ringing.struck())
}

fn key(request: Request?) -> Str { request?.name else "free" }

const down = Setting { height: 0, notch: 5 }

// Each request opens with bells that make a start on it, but don't meet it.
fn opening(request: Request?) -> Plan {
  match request {
    :seven => Plan(Setting(70, 2), Setting(110, 4), Setting(50, 12))
    :knocks => Plan(Setting(110, 3), down, down)
    :steady => Plan(down, down, Setting(100, 3))
    :hush => Plan(Setting(90, 4), Setting(90, 10), Setting(90, 3))
    :duet => Plan(Setting(80, 1), down, Setting(120, 4))
    :noon => Plan(Setting(90, 3), Setting(90, 3), Setting(90, 3))
    :gentle => Plan(Setting(70, 12), Setting(70, 9), down)
    :ghost => Plan(down, down, Setting(130, 9))
    :wedding => Plan(Setting(80, 2), Setting(80, 2), Setting(80, 2))
    :angelus => Plan(Setting(60, 1), Setting(90, 3), Setting(90, 4))
    :firing => Plan(Setting(60, 5), Setting(70, 4), Setting(80, 5))
    :back_rounds => Plan(Setting(80, 4), Setting(80, 2), Setting(80, 3))
    none => Plan(Setting(150, 2), Setting(120, 10), Setting(90, 12))
  }
}
