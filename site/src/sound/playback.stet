// Hands a peal's strokes to the speaker as their moments pass.
import ../rules/ringing { Ringing }
import ./speaker { Speaker }

// A frame finds each stroke a little late. So all are played this many seconds after their moments,
// which keeps the rhythm exact.
const sound_lag = 0.035

// How many times faster than life a peal is played.
pub type Pace = Int where 1 <= it <= 3

// Plays on for this many milliseconds of the peal.
pub fn advance(edit ringing: Ringing, milliseconds: Size, pace: Pace) {
  // The speaker gets just the strokes that have newly passed, in order, each with its own bell and
  // loudness.
  claim Speaker.strike.calls.map(call => (call.args.bell, call.args.loudness))
    == ringing.struck()[(old ringing).struck().size..].map(stroke => (stroke.bell, stroke.loudness))
  claim ringing.elapsed == min(old ringing.elapsed + milliseconds, ringing.peal.length)
  claim identical(ringing.peal, old ringing.peal)

  // No note is put off for long enough to part it from its blow.
  claim before Speaker.strike(_, _, delay) { 0.0 <= delay <= 0.035 }

  for stroke in ringing.advance(milliseconds) {
    lateness = F64(ringing.elapsed - stroke.at) / F64(pace) / 1000.0
    Speaker.strike(stroke.bell, stroke.loudness, max(sound_lag - lateness, 0.0))
  }
}
