// Judges a request from a peal's strokes and nothing else, and says what was wrong.
import ./bells { Bell }
import ./requests { Request, gap_before, is_met, is_second_knock, never_clash }
import ./strokes { Loudness, Stroke }

pub type Verdict = met | missed(Fault)

// An `index` is the place in the sequence of the first stroke that was at fault. Times are in
// milliseconds.
pub type Fault =
  | wrong_count(struck: Int, wanted: Int)
  | too_few(struck: Int, wanted: Int)
  | wrong_share(bell: Bell, struck: Int, wanted: Int)
  | too_few_doubles(struck: Int, wanted: Int)
  | out_of_turn(index: Size)
  | clash(index: Size)
  | too_loud(index: Size, limit: Loudness)
  | uneven(shortest: Int, longest: Int)
  | no_pause(longest: Int?)
  | too_soon(index: Size, least: Int)
  | twice_in_volley(index: Size)
  | slow_volley(index: Size, limit: Int)

pub fn Fault.culprit(self) -> Size? {
  match self {
    :out_of_turn(index) | :clash(index) | :too_loud(index, _) => index
    :too_soon(index, _) | :twice_in_volley(index) | :slow_volley(index, _) => index
    else => none
  }
}

// Whether a fault's counts, and the stroke that it blames, are really in these strokes.
spec fn is_fair(fault: Fault, strokes: [Stroke]) -> Bool {
  match fault {
    :wrong_count(struck, wanted) => struck == strokes.size and struck != wanted
    :too_few(struck, wanted) => struck == strokes.size and struck < wanted
    :wrong_share(bell, struck, wanted) =>
      struck == strokes.count(it => it.bell == bell) and struck != wanted
    :out_of_turn(i) => i < strokes.size
    :clash(i) => 1 <= i < strokes.size and gap_before(strokes, i) < 100
    :too_loud(i, limit) => i < strokes.size and strokes[i].loudness > limit
    :too_soon(i, least) => 1 <= i < strokes.size and gap_before(strokes, i) < least
    :twice_in_volley(i) => i < strokes.size
      and any other in i - i % 3..i { strokes[other].bell == strokes[i].bell }
    :slow_volley(i, limit) =>
      i < strokes.size and i % 3 == 2 and strokes[i].at - strokes[i - 2].at > limit
    :too_few_doubles(_, _) | :uneven(_, _) | :no_pause(_) => true
  }
}

pub fn judge(request: Request, strokes: [Stroke]) -> Verdict {
  claim (result == :met) == is_met(request, strokes)

  // Only the request for silence is ever thanked for silence.
  claim if strokes.is_empty() { (result == :met) == (request == :hush) }

  // A stroke that's blamed is one of these, and what's said of it is so.
  claim if result is :missed(fault) { is_fair(fault, strokes) }

  check(request, strokes) catch fault { return :missed(fault) }
  :met
}

fn check(request: Request, strokes: [Stroke]) {
  match request {
    :seven => need_exactly(strokes, 7)
    :knocks => need_doubles(strokes, 3, within: 400)
    :steady => {
      need_order(strokes, [:tenor])
      need_at_least(strokes, 8)
      need_even_gaps(strokes, 300)
    }
    :hush => need_exactly(strokes, 0)
    :duet => {
      need_turns(strokes)
      need_no_clash(strokes)
      need_at_least(strokes, 6)
    }
    :noon => {
      need_share(strokes, :treble, 4)
      need_share(strokes, :middle, 4)
      need_share(strokes, :tenor, 4)
    }
    :gentle => {
      need_soft(strokes, 20)
      need_at_least(strokes, 6)
    }
    :ghost => need_pause(strokes, 5000)
    :wedding => {
      need_order(strokes, [:treble, :middle, :tenor])
      need_no_clash(strokes)
      need_exactly(strokes, 6)
    }
    :angelus => {
      need_exactly(strokes, 9)
      need_order(strokes, [
        :treble, :treble, :treble, :middle, :middle, :middle, :tenor, :tenor, :tenor,
      ])
      need_gap_before(strokes, 3, 1500)
      need_gap_before(strokes, 6, 1500)
    }
    :firing => {
      need_exactly(strokes, 6)
      need_volley(strokes, 0, within: 100)
      need_volley(strokes, 3, within: 100)
    }
    :back_rounds => {
      need_exactly(strokes, 9)
      need_order(strokes, [:tenor, :middle, :treble])
      for i in 1..9 { need_gap_before(strokes, i, 200) }
    }
  }
}

fn need_exactly(strokes: [Stroke], wanted: Int) {
  if strokes.size != wanted { fail Fault.wrong_count(strokes.size, wanted) }
}

fn need_at_least(strokes: [Stroke], wanted: Int) {
  if strokes.size < wanted { fail Fault.too_few(strokes.size, wanted) }
}

fn need_share(strokes: [Stroke], bell: Bell, wanted: Int) {
  struck = strokes.count(it => it.bell == bell)
  if struck != wanted { fail Fault.wrong_share(bell, struck, wanted) }
}

fn need_doubles(strokes: [Stroke], wanted: Int, within: Int) {
  var doubles = 0
  for i, second in strokes {
    if strokes[..i].any(first => first.bell == second.bell and second.at - first.at <= within) {
      doubles += 1
    }
  }

  if doubles < wanted { fail Fault.too_few_doubles(doubles, wanted) }
}

// The bells have to speak in this order, round and round.
fn need_order(strokes: [Stroke], order: [Bell]) {
  for i, stroke in strokes {
    if stroke.bell != order[i % order.size] { fail Fault.out_of_turn(i) }
  }
}

// Whichever two bells speak first have to go on taking turns.
fn need_turns(strokes: [Stroke]) {
  for i in 1..strokes.size {
    is_repeat = strokes[i].bell == strokes[i - 1].bell
    if is_repeat or (i >= 2 and strokes[i].bell != strokes[i - 2].bell) {
      fail Fault.out_of_turn(i)
    }
  }
}

fn need_no_clash(strokes: [Stroke]) {
  if gaps(strokes).find_where(gap => gap < 100) is some(i) { fail Fault.clash(i + 1) }
}

fn need_gap_before(strokes: [Stroke], i: Size, least: Int) {
  if strokes[i].at - strokes[i - 1].at < least { fail Fault.too_soon(i, least) }
}

// The three strokes from `first` have to be from different bells, and close together.
fn need_volley(strokes: [Stroke], first: Size, within: Int) {
  (one, two, three) = (strokes[first], strokes[first + 1], strokes[first + 2])
  if two.bell == one.bell { fail Fault.twice_in_volley(first + 1) }
  if three.bell == one.bell or three.bell == two.bell { fail Fault.twice_in_volley(first + 2) }
  if three.at - one.at > within { fail Fault.slow_volley(first + 2, within) }
}

fn need_soft(strokes: [Stroke], limit: Loudness) {
  if strokes.find_where(it => it.loudness > limit) is some(i) { fail Fault.too_loud(i, limit) }
}

fn need_even_gaps(strokes: [Stroke], leeway: Int) {
  (some(shortest), some(longest)) = (gaps(strokes).min(), gaps(strokes).max()) else return
  if longest - shortest > leeway { fail Fault.uneven(shortest, longest) }
}

fn need_pause(strokes: [Stroke], wanted: Int) {
  longest = gaps(strokes).max() else fail Fault.no_pause(none)
  if longest < wanted { fail Fault.no_pause(longest) }
}

// The time from each stroke to the next.
fn gaps(strokes: [Stroke]) -> List<Int> {
  List.filled_by(max(strokes.size - 1, 0), i => strokes[i + 1].at - strokes[i].at)
}
