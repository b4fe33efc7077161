// Plays strokes through the browser's Web Audio. It's a port, so that tests can listen in.
import browser
import ../rules/bells { Bell }
import ../rules/strokes { Loudness }
import ./voice

pub port Speaker {
  // A browser allows sound only after a click or a key press, so this is called at each release.
  wake()

  // `delay` is in seconds from now.
  strike(bell: Bell, loudness: Loudness, delay: F64)
  set_muted(is_muted: Bool)
}

// Everything leaves through `output`, which is where it's muted.
type Studio { context: AudioContext, notes: List<AudioBuffer>, room: Room, output: GainNode }

// Every note and echo that's sounding. Strokes go in at `mix`, and come out at `limiter`.
type Room { mix: GainNode, limiter: DynamicsCompressorNode }

var studio: Studio? = none

pub data WebSpeaker {}

pub WebSpeaker is Speaker {
  fn wake(self) { start() }

  fn strike(self, bell: Bell, loudness: Loudness, delay: F64) {
    if speaker.studio is some(open) { open.play(bell, loudness, delay) }
  }

  fn set_muted(self, is_muted: Bool) {
    open = speaker.studio else return
    level = if is_muted { 0.0 } else { 1.0 }
    open.output.gain.set_target_at_time(level, open.context.current_time, 0.01)
  }
}

// A phone suspends the sound when it's locked, or takes a call. If it can't be resumed now, the
// bells swing unheard and the next release tries again.
action start() {
  overlap if running

  if @studio is none and window.supports("AudioContext") { @studio = Studio(AudioContext()) }
  if @studio is some(open) and open.context.state != :running {
    await open.context.resume() catch e { Log.line("The sound couldn't be started: {e}") }
  }
}

// The notes and echoes that a suspension cuts off would go on when it ended, and a device may end
// it without being asked.
task drop_cut_off_notes {
  run while @studio is not none

  context = @studio?.context else return
  loop {
    _ = await context.next_statechange()
    if context.state != :running and edit @studio is some(open) { open.empty_room() }
  }
}

fn Studio.new(context: AudioContext) -> Studio {
  output = GainNode(context)
  output.connect(context.destination)
  Studio { context, notes: Bell.all.map(synthesize), room: Room(context, output), output }
}

fn Studio.empty_room(edit self) {
  @room.limiter.disconnect()
  @room = Room(@context, @output)
}

fn Room.new(context: AudioContext, output: GainNode) -> Room {
  mix = GainNode(context, gain: 0.9)

  // Three loud strokes together would clip without this.
  limiter = DynamicsCompressorNode(context, threshold: -4, knee: 4, ratio: 16, attack: 0.002)
  walls = ConvolverNode(context, buffer: echo(context))
  echo_level = GainNode(context, gain: 0.3)
  mix.connect(limiter)
  mix.connect(walls)
  walls.connect(echo_level)
  echo_level.connect(limiter)
  limiter.connect(output)
  Room { mix, limiter }
}

fn synthesize(bell: Bell) -> AudioBuffer {
  samples = voice.note(bell)
  buffer = AudioBuffer(length: samples.size, sample_rate: voice.sample_rate)
  buffer.copy_to_channel(samples, 0)
  buffer
}

fn echo(context: AudioContext) -> AudioBuffer {
  rate = context.sample_rate
  (left, right) = (voice.echo(1, rate), voice.echo(2, rate))
  buffer = context.create_buffer(2, left.size, rate)
  buffer.copy_to_channel(left, 0)
  buffer.copy_to_channel(right, 1)
  buffer
}

fn Studio.play(self, bell: Bell, loudness: Loudness, delay: F64) {
  // A suspended context's clock stands still, so its notes would pile up and sound together later.
  if @context.state != :running { return }

  source = AudioBufferSourceNode(@context, buffer: @notes[Int(bell)])
  tone = BiquadFilterNode(@context, type: :lowpass, frequency: voice.brightness(loudness), q: 0)
  level = GainNode(@context, gain: voice.volume(loudness))

  // Each bell is heard from where it hangs.
  place = StereoPannerNode(@context, pan: 0.45 * F64(Int(bell) - 1))
  source.connect(tone)
  tone.connect(level)
  level.connect(place)
  place.connect(@room.mix)
  source.start(@context.current_time + delay)
}
