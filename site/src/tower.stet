// The state of the tower: the open request, how the bells are set, and the peal that's ringing or
// was last rung.
import storage
import ./rules/bells { Bell, Height, Notch, Plan, Setting, Wait }
import ./rules/motion { Frame }
import ./rules/peal { Peal }
import ./rules/progress { Progress }
import ./rules/requests { Request }
import ./rules/ringing { Ringing }
import ./rules/strokes { Stroke }
import ./sound/playback { Pace }
import ./sound/speaker { Speaker }

// If the page stalls, no more than this many milliseconds are played in one frame.
const longest_frame = 250.0

live saved = storage.slot("one-pull-per-bell", Progress())
pub live met = @saved.value.met
pub live notebook = @saved.value.notebook
pub live met_count = Request.all.count(it => @met.has(it))

// The request that's open, or none while the player rings for pleasure.
pub var request: Request? = @saved.value.next_request(none)
pub live next_request = @saved.value.next_request(@request)
pub live lowest = @request?.lowest else 0
pub live may_wait = @request?.may_wait else true

// A link's plan stands in for the player's own, unsaved, while they ring for pleasure.
var linked: Plan? = none
pub live borrowed = if @request is none { @linked } else { none }
pub live plan = @borrowed else @saved.value.plan(@request)

// The notebook shows the bell that was last touched, or else the first that's raised.
var touched: Bell? = none
pub live studied = @touched else Bell.all.first_where(it => @plan.of(it).height > 0) else :treble

pub var latest: Ringing? = none
pub var is_muted = false
pub var is_hurried = false
live pace: Pace = if @is_hurried { 3 } else { 1 }
pub live is_ringing = release.running
pub live elapsed: Size = @latest?.elapsed else 0
pub live heard: List<Stroke> = if @latest is some(ringing) { ringing.heard() } else { [] }

// Whether the peal on show is over, and was rung with other settings than these.
pub live is_outdated = not @is_ringing and @latest is some(ringing) and ringing.peal.plan != @plan

pub live verdict = progress.verdict(try @request, try @latest)

// A peal is only ever judged against the request that it was rung for.
pub fn choose(choice: Request?) {
  if choice == @request { return }
  catch_bells()
  @latest = none
  @touched = none
  @request = choice
}

pub fn borrow(shared: Plan) {
  choose(none)
  @linked = shared
}

pub fn keep_borrowed() {
  kept = @linked.take() else return
  @saved.change(it => it.set_plan(none, kept))
}

pub fn give_back() {
  catch_bells()
  @linked = none
}

pub fn study(bell: Bell) { @touched = bell }

pub fn set_height(bell: Bell, height: Height) { adjust(bell, Setting { ..@plan.of(bell), height }) }

pub fn set_notch(bell: Bell, notch: Notch) { adjust(bell, Setting { ..@plan.of(bell), notch }) }

pub fn adjust(bell: Bell, setting: Setting) {
  var changed = copy @plan
  changed.set(bell, setting)
  change_plan(bell, changed)
}

pub fn set_wait(bell: Bell, wait: Wait) {
  var changed = copy @plan
  changed.set_wait(bell, wait)
  change_plan(bell, changed)
}

// Each bell gets one pull, so a change can't steer a peal. It ends it.
fn change_plan(bell: Bell, changed: Plan) {
  if changed == @plan { return }
  catch_bells()
  study(bell)
  if @borrowed is not none {
    @linked = changed
  } else {
    open = @request
    @saved.change(it => it.set_plan(open, changed))
  }
}

fn catch_bells() {
  if not @is_ringing { return }
  release.stop()
  record()
}

pub fn release_or_catch() {
  if @is_ringing { catch_bells() } else if not @plan.is_all_down() { release() }
}

// The whole peal is judged, so that stopping at a good moment can't pass for meeting a request.
pub fn finish() {
  claim never uses Speaker
  claim never uses Progress.set_plan

  if not @is_ringing { return }
  release.stop()
  if edit @latest is some(ringing) { ringing.finish() }
  record()
}

// When the peal was last advanced, or none if it's just starting or has been paused.
var last_frame: F64? = none

action release() {
  skip if running

  Speaker.wake()
  Speaker.set_muted(@is_muted)
  @latest = Ringing(Peal(@plan))
  @last_frame = none
  while @latest is some(ringing) and not ringing.is_over() {
    now = (await Window.next_frame()).round()
    gap = now - (@last_frame else now)
    advance(min(gap, longest_frame).to_int_clamped(0, 1000) * @pace)
    @last_frame = now
  }

  record()
}

// A hidden tab gets no frames, and the time that it was hidden for isn't played.
task pause_while_hidden {
  loop {
    await Window.wait_for(["visibilitychange"])
    @last_frame = none
  }
}

fn advance(milliseconds: Size) {
  if edit @latest is some(ringing) { playback.advance(edit ringing, milliseconds, @pace) }
}

fn record() {
  (open, some(ringing)) = (@request, @latest) else return
  @saved.change(it => it.record(open, ringing))
}

pub fn toggle_mute() {
  @is_muted = not @is_muted
  Speaker.set_muted(@is_muted)
}

pub fn toggle_hurry() { @is_hurried = not @is_hurried }

// Another tab may change the saved plan at any time, but a peal keeps the clappers that it began
// with.
pub fn notch(bell: Bell) -> Notch {
  if @is_ringing and @latest is some(ringing) { return ringing.peal.plan.of(bell).notch }
  @plan.of(bell).notch
}

// A bell is held, with its clapper tied, until the release and then until its wait is over.
pub fn is_held(bell: Bell) -> Bool {
  not @is_ringing or (@latest is some(ringing) and ringing.elapsed < ringing.peal.plan.start(bell))
}

// Where a bell and its clapper are now: swinging, or else held ready at their height.
pub fn frame(bell: Bell) -> Frame {
  if @is_ringing and @latest is some(ringing) { return ringing.peal.frame(bell, ringing.elapsed) }
  Frame { angle: F64(@plan.of(bell).height), lean: 0, speed: 0 }
}
