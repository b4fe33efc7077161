// The peal that's ringing or was last rung, and the loop that plays it.
import ../rules/bells { Plan }
import ../rules/peal { Peal }
import ../rules/progress { Progress }
import ../rules/requests { Request }
import ../rules/ringing { Ringing }
import ../rules/strokes { Stroke }
import ../sound/playback
import ../sound/speaker { Speaker }
import ./save
import ./switches

// If the page stalls, no more than this many milliseconds are played in one frame.
const longest_frame = 250.0

// The peal on show, which stays after it has ended.
pub var latest: Ringing? = none

// A peal is only ever judged against the request that it was rung for.
var rung_for: Request? = none

// When the peal was last advanced, or none if it's just starting or has been paused.
var last_frame: F64? = none

pub live is_ringing = release.running

// The peal that's ringing now, if there is one.
pub live under_way = if @is_ringing { @latest } else { none }

pub live elapsed: Size = @latest?.elapsed else 0
pub live struck: List<Stroke> = if @latest is some(ringing) { ringing.struck() } else { [] }
pub live verdict = progress.verdict(try @rung_for, try @latest)

pub action release(plan: Plan, request: Request?) {
  skip if running

  Speaker.wake()
  Speaker.set_muted(switches.is_muted)
  @latest = Ringing(Peal(plan))
  @rung_for = request
  @last_frame = none
  while @latest is some(ringing) and not ringing.is_over() {
    now = (await Window.next_frame()).round()
    passed = now - (@last_frame else now)
    advance(min(passed, longest_frame).to_int_clamped(0, 1000) * switches.pace)
    @last_frame = now
  }

  record()
}

// A hidden tab gets no frames, and the time that it was hidden for isn't played.
task pause_while_hidden {
  loop {
    await Window.wait_for(["visibilitychange"])
    @last_frame = none
  }
}

pub fn catch_bells() {
  if not @is_ringing { return }
  release.stop()
  record()
}

// The whole peal is judged, so that stopping at a good moment can't pass for meeting a request.
pub fn finish() {
  claim never uses Speaker
  claim never uses Progress.set_plan

  if not @is_ringing { return }
  release.stop()
  if edit @latest is some(ringing) { ringing.finish() }
  record()
}

// Takes the peal off show, and catches it first if it's ringing.
pub fn clear() {
  catch_bells()
  @latest = none
}

fn advance(milliseconds: Size) {
  if edit @latest is some(ringing) { playback.advance(edit ringing, milliseconds, switches.pace) }
}

fn record() {
  if @latest is some(ringing) { save.record(@rung_for, ringing) }
}
