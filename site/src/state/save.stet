// The player's progress, which the browser keeps between visits and shares between tabs.
import storage
import ../rules/bells { Plan }
import ../rules/progress { Progress }
import ../rules/requests { Request }
import ../rules/ringing { Ringing }

live slot = storage.slot("one-pull-per-bell", Progress())
pub live met = @slot.value.met
pub live met_count = Request.all.count(it => @met.has(it))
pub live notebook = @slot.value.notebook

pub fn next_request(after: Request?) -> Request? { @slot.value.next_request(after) }

pub fn plan(request: Request?) -> Plan { @slot.value.plan(request) }

pub fn keep_plan(request: Request?, changed: Plan) {
  @slot.change(it => it.set_plan(request, changed))
}

pub fn record(request: Request?, ringing: Ringing) {
  @slot.change(it => it.record(request, ringing))
}
