// The sound of each bell, and the echo of the tower, worked out a sample at a time.
import math { tau }
import random
import ../rules/bells { Bell }
import ../rules/strokes { Loudness, loudest }

pub const sample_rate = 24_000
const note_seconds = 7
const echo_seconds = 2

// One way that a bell vibrates. `ratio` is to its strike note, and `seconds` is how long it takes
// to fall to about a third. No casting is quite round, so each is really two tones, `warble` Hz
// apart.
type Partial { ratio: F64, level: F64, seconds: F64, warble: F64 }

const partials: List<Partial> = [
  Partial { ratio: 0.5, level: 0.55, seconds: 2.6, warble: 0.7 },  // The hum.
  Partial { ratio: 1.0, level: 0.6, seconds: 1.5, warble: 1.3 },   // The prime.
  Partial { ratio: 1.19, level: 0.7, seconds: 1.2, warble: 1.9 },  // The tierce, a minor third.
  Partial { ratio: 1.5, level: 0.2, seconds: 0.7, warble: 2.3 },   // The quint.
  Partial { ratio: 2.0, level: 1.0, seconds: 0.9, warble: 1.6 },   // The nominal.
  Partial { ratio: 2.52, level: 0.22, seconds: 0.35, warble: 3.1 },
  Partial { ratio: 2.66, level: 0.2, seconds: 0.3, warble: 2.7 },
  Partial { ratio: 3.0, level: 0.6, seconds: 0.45, warble: 3.4 },
  Partial { ratio: 4.15, level: 0.42, seconds: 0.26, warble: 4.2 },
  Partial { ratio: 5.43, level: 0.28, seconds: 0.15, warble: 5.0 },
  Partial { ratio: 6.8, level: 0.2, seconds: 0.09, warble: 6.0 },
  Partial { ratio: 8.21, level: 0.16, seconds: 0.05, warble: 7.0 },
  Partial { ratio: 11.3, level: 0.14, seconds: 0.025, warble: 9.0 },
  Partial { ratio: 14.7, level: 0.12, seconds: 0.012, warble: 11.0 },
]

// A bell's pitch falls as its size grows, which makes these three a chord of D minor.
pub fn pitch(bell: Bell) -> F64 { 1760.0 / F64(bell.unit) }

// The share of full volume that a stroke is played at. Even the faintest can be heard.
pub fn volume(loudness: Loudness) -> F64 { (F64(loudness) / F64(loudest)).pow(0.65) }

// A gentle stroke is duller too, since it hardly stirs the partials above this many Hz.
pub fn brightness(loudness: Loudness) -> F64 { 1100.0 + 95.0 * F64(loudness) }

// One stroke at full volume.
pub fn note(bell: Bell) -> List<F32> {
  var wave = List.filled(note_seconds * sample_rate, 0.0)
  for partial in partials {
    frequency = pitch(bell) * partial.ratio
    add_tone(edit wave, frequency, partial.level * 0.75, partial.seconds)
    add_tone(edit wave, frequency + partial.warble, partial.level * 0.25, partial.seconds)
  }

  // The last second fades out, so that the hum doesn't end with a click.
  full = partials.sum(partial => partial.level)
  List.filled_by(wave.size, at => {
    fade = min(F64(wave.size - at) / F64(sample_rate), 1.0)
    F32(wave[at] / full * fade)
  })
}

// Adds a dying sine wave. Each sample follows from the two before, which saves a million sines.
fn add_tone(edit wave: List<F64>, frequency: F64, level: F64, seconds: F64) {
  turn = tau * frequency / F64(sample_rate)
  decay = (-1.0 / (seconds * F64(sample_rate))).exp()
  pull = 2.0 * decay * turn.cos()
  audible = (10.0 * seconds * F64(sample_rate)).to_int_clamped(0, wave.size)
  var current = 0.0, next = level * decay * turn.sin()
  for at in 0..audible {
    wave[at] += current
    following = pull * next - decay * decay * current
    current = next
    next = following
  }
}

// What a stone room makes of a single click. Each seed gives one ear's version.
pub fn echo(seed: u64, rate: F64) -> List<F32> {
  var noise = random.new(seed)
  size = (F64(echo_seconds) * rate).to_int_clamped(1, 1_000_000)
  List.filled_by(size, at => F32((noise.float() * 2.0 - 1.0) * (-3.5 * F64(at) / rate).exp()))
}
