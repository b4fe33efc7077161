// Measures a recording, knowing nothing of how the page made it. Times are in milliseconds.

// Each bell's strike note, in Hz.
export const pitches = { Treble: 440, Middle: 352, Tenor: 293.3 };

const both = (sound) => Float64Array.from(sound.left, (left, i) => (left + sound.right[i]) / 2);

export function part(sound, from, to = Infinity) {
  const cut = (wave) => wave.subarray((from * sound.rate) / 1000, (to * sound.rate) / 1000);
  return { rate: sound.rate, left: cut(sound.left), right: cut(sound.right) };
}

// The largest sample in either channel. A loudspeaker clips at 1.
export function peak({ left, right }) {
  if (left.length === 0) throw new Error("That's past the end of the recording.");
  return left.reduce((most, sample, i) => Math.max(most, Math.abs(sample), Math.abs(right[i])), 0);
}

// How much of one frequency there is.
export function strength(sound, hertz) {
  const wave = both(sound);
  let [along, across] = [0, 0];
  for (const [i, sample] of wave.entries()) {
    const taper = Math.sin((Math.PI * i) / wave.length) ** 2;
    along += taper * sample * Math.cos((2 * Math.PI * hertz * i) / sound.rate);
    across += taper * sample * Math.sin((2 * Math.PI * hertz * i) / sound.rate);
  }

  return Math.hypot(along, across) / wave.length;
}

// Each blow that can be heard, as `{ at, bell }`. It has to follow 20 ms that have no other.
export function blows(sound) {
  // Only a fresh blow has much in the highest frequencies, which taking differences brings out.
  let wave = both(sound);
  for (let pass = 0; pass < 3; pass++) wave = wave.map((it, i, all) => it - (all[i - 1] ?? 0));
  const step = sound.rate / 1000;
  const energies = Array.from({ length: wave.length / step }, (_, at) =>
    wave.subarray(at * step, (at + 1) * step).reduce((sum, sample) => sum + sample * sample, 0),
  );

  // A blow raises that at least sevenfold, and the echo's flutter never triples it.
  const found = [];
  for (let at = 20; at < energies.length; at++) {
    const before = Math.max(1e-12, ...energies.slice(at - 20, at));
    if (energies[at] > 5 * before) found.push({ at, bell: bellAt(sound, at) });
  }

  return found;
}

// The bells share their low partials, so this goes by a high one, which also dies away quickly.
function bellAt(sound, at) {
  const [before, after] = [part(sound, Math.max(at - 60, 0), at), part(sound, at, at + 60)];
  const partial = (bell) => 4.15 * pitches[bell];
  const rise = (bell) => strength(after, partial(bell)) - strength(before, partial(bell));
  return Object.keys(pitches).reduce((best, bell) => (rise(bell) > rise(best) ? bell : best));
}
