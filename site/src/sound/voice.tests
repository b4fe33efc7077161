// How much of one frequency there is in half a second of a wave.
fn strength(wave: [F32], frequency: F64) -> F64 {
  var along = 0.0, across = 0.0
  for at, sample in wave[..sample_rate / 2] {
    phase = tau * frequency * F64(at) / F64(sample_rate)
    along += F64(sample) * phase.cos()
    across += F64(sample) * phase.sin()
  }

  along.hypot(across)
}

fn peak(wave: [F32]) -> F64 {
  var highest = 0.0
  for sample in wave { highest = max(highest, F64(sample).abs()) }
  highest
}

test "a note starts with the blow, never clips, and dies away to nothing" {
  wave = note(each(Bell.treble, Bell.middle, Bell.tenor))
  expect wave[0] == 0.0 and peak(wave[..120]) > 0.4 and peak(wave) <= 1.0
  expect peak(wave[2 * sample_rate..]) < peak(wave) / 3.0
  expect peak(wave[wave.size - 100..]) < 0.0001
}

test "each bell sounds its own note, with a minor third and no major one" {
  (bell, hertz) = each((Bell.treble, 440.0), (Bell.middle, 352.0), (Bell.tenor, 293.3))
  wave = note(bell)
  for ratio in [0.5, 1.0, 1.19, 2.0] {
    expect strength(wave, hertz * ratio) > 10.0 * strength(wave, hertz * 1.26)
  }
}

test "a harder stroke is louder and brighter" {
  for loudness in 1..loudest {
    expect 0.04 < volume(loudness) < volume(loudness + 1) <= 1.0
    expect brightness(loudness) < brightness(loudness + 1)
  }
}
