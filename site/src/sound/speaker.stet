// Plays strokes through the browser's Web Audio. It's a port, so that tests can listen in.
import browser
import ../rules/bells { Bell }
import ../rules/strokes { Loudness }
import ./voice

pub port Speaker {
  // A browser allows sound only after a click or a key press, so this is called at each release.
  wake()

  // `delay` is in seconds from now.
  strike(bell: Bell, loudness: Loudness, delay: F64)
  set_muted(is_muted: Bool)
}

type Studio {
  context: AudioContext,
  notes: List<AudioBuffer>,
  // Strokes go in at `mix`, and everything leaves through `output`.
  mix: GainNode,
  output: GainNode,
}

var studio: Studio? = none

pub data WebSpeaker {}

pub WebSpeaker is Speaker {
  fn wake(self) { start() }

  fn strike(self, bell: Bell, loudness: Loudness, delay: F64) {
    if speaker.studio is some(open) { open.play(bell, loudness, delay) }
  }

  fn set_muted(self, is_muted: Bool) {
    open = speaker.studio else return
    level = if is_muted { 0.0 } else { 1.0 }
    open.output.gain.set_target_at_time(level, open.context.current_time, 0.01)
  }
}

// A phone suspends the sound when it's locked, or takes a call. If it can't be resumed now, the
// bells swing unheard and the next release tries again.
action start() {
  overlap if running

  if @studio is some(stopped) {
    if stopped.context.state != :running { @studio = stopped.cleared() }
  } else if window.supports("AudioContext") {
    @studio = Studio(AudioContext(), Bell.all.map(recording))
  }

  if @studio is some(open) and open.context.state != :running {
    await open.context.resume() catch e { Log.line("The sound couldn't be started: {e}") }
  }
}

fn Studio.new(context: AudioContext, notes: [AudioBuffer]) -> Studio {
  mix = GainNode(context, gain: 0.9)
  output = GainNode(context)

  // Three loud strokes together would clip without this.
  limiter = DynamicsCompressorNode(context, threshold: -4, knee: 4, ratio: 16, attack: 0.002)
  room = ConvolverNode(context, buffer: echo(context))
  room_level = GainNode(context, gain: 0.3)
  mix.connect(limiter)
  mix.connect(room)
  room.connect(room_level)
  room_level.connect(limiter)
  limiter.connect(output)
  output.connect(context.destination)
  Studio { context, notes, mix, output }
}

// Drops the notes and echoes that a suspension cut off, or they'd go on when it ended.
fn Studio.cleared(self) -> Studio {
  @output.disconnect()
  Studio(@context, @notes)
}

fn recording(bell: Bell) -> AudioBuffer {
  samples = voice.note(bell)
  buffer = AudioBuffer(length: samples.size, sample_rate: voice.sample_rate)
  buffer.copy_to_channel(samples, 0)
  buffer
}

fn echo(context: AudioContext) -> AudioBuffer {
  rate = context.sample_rate
  (left, right) = (voice.echo(1, rate), voice.echo(2, rate))
  buffer = context.create_buffer(2, left.size, rate)
  buffer.copy_to_channel(left, 0)
  buffer.copy_to_channel(right, 1)
  buffer
}

fn Studio.play(self, bell: Bell, loudness: Loudness, delay: F64) {
  // A suspended context's clock stands still, so its notes would pile up and sound together later.
  if @context.state != :running { return }

  source = AudioBufferSourceNode(@context, buffer: @notes[Int(bell)])
  tone = BiquadFilterNode(@context, type: :lowpass, frequency: voice.brightness(loudness), q: 0)
  level = GainNode(@context, gain: voice.volume(loudness))

  // Each bell is heard from where it hangs.
  place = StereoPannerNode(@context, pan: 0.45 * F64(Int(bell) - 1))
  source.connect(tone)
  tone.connect(level)
  level.connect(place)
  place.connect(@mix)
  source.start(@context.current_time + delay)
}
