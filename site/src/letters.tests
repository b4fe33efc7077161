// Holds each letter's terms to the judge. A test reads the numbers and the bells out of the letter,
// and rings strokes that just meet them and just miss them. If the words around those change, the
// test stops, so that someone checks that it still tries what they say.
import test_tabs { css, open_tab }
import ./page_helpers { ring_for, set_bell, status }
import ./rules/bells { Bell, Plan, Setting, height_step }
import ./rules/judge { judge }
import ./rules/strokes { Loudness, Stroke }

// What a letter's terms have at each "_" of the wording.
fn blanks(request: Request, wording: Str) -> List<Text> {
  (terms, pieces) = (letter(request).terms, wording.split('_').list())
  var found = List<Text>()
  var rest = terms.strip_prefix(pieces[0]) else panic("“{terms}” isn't “{wording}”")
  for piece in pieces[1..] {
    (blank, some(following)) = rest.cut_text(piece) else panic("“{terms}” isn't “{wording}”")
    found.push(blank.lower_ascii())
    rest = following
  }

  expect rest == ""
  found
}

fn number(word: Str) -> Int {
  names = "zero one two three four five six seven eight nine ten eleven twelve".words().list()
  names.find(word) else word.to_int() else panic("“{word}” isn't a number")
}

fn milliseconds(word: Str) -> Int {
  seconds = word.to_float() else F64(number(word))
  (seconds * 1000.0).round().to_int() else panic("“{word}” isn't a time")
}

fn bell_named(word: Str) -> Bell {
  Bell.all.first_where(bell => bell.title.lower_ascii() == word) else panic("“{word}” isn't a bell")
}

// The bells speak in turn, round and round. The gaps go round in the same way.
fn cycle(count: Int, bells: [Bell], gaps: [Int] = [1000], loudness: Loudness = 50) -> List<Stroke> {
  var strokes = List<Stroke>(), at = 500
  for i in 0..count {
    strokes.push(Stroke { bell: bells[i % bells.size], at, loudness })
    at += gaps[i % gaps.size]
  }

  strokes
}

fn meets(request: Request, strokes: [Stroke]) -> Bool { judge(request, strokes) == :met }

test "the sexton gets the count that he asks for" {
  wanted = number(blanks(:seven, "Exactly _ strokes in all, from any bells.")[0])
  for count in 0..30 {
    for bells in Bell.all.map(bell => [bell].list()) + [Bell.all] {
      expect meets(:seven, cycle(count, bells)) == (count == wanted)
    }
  }
}

test "the baker gets the knocks that she asks for" {
  said = blanks(:knocks, "_ or more double knocks, where one bell strikes again within _ seconds.")
  (least, within) = (number(said[0]), milliseconds(said[1]))
  for pairs in 0..10 {
    for bell in Bell.all {
      expect meets(:knocks, cycle(2 * pairs, [bell], gaps: [within, 3000])) == (pairs >= least)
      expect not meets(:knocks, cycle(2 * pairs, [bell], gaps: [within + 1, 3000]))
    }

    expect not meets(:knocks, cycle(2 * pairs, [:treble, :tenor], gaps: [within, 3000]))
  }
}

test "the ferryman gets the bell and the beat that he asks for" {
  said = blanks(
    :steady,
    "_ or more strokes from the _ alone. The gaps between them may differ by _ seconds at most.",
  )
  (least, wanted, leeway) = (number(said[0]), bell_named(said[1]), milliseconds(said[2]))
  for count in 0..30 {
    for bell in Bell.all {
      expect meets(:steady, cycle(count, [bell], gaps: [900, 900 + leeway]))
        == (count >= least and bell == wanted)
      if bell != wanted {
        expect not meets(:steady, cycle(count, [wanted, wanted, bell]))
      }
    }

    // Each gap is near its neighbors, but the first is too far from the third.
    expect not meets(:steady, cycle(count, [wanted], gaps: [900, 1000, 901 + leeway, 1000]))
  }
}

test "the ferryman's letter and his miss both speak of gaps" with test_tabs {
  tab = open_tab("/")
  tab.click("3. Fog on the river")
  expect tab.texts(css(".terms")) == [
    "Eight or more strokes from the Tenor alone. The gaps between them may differ by 0.3 seconds at most.",
  ]
  set_bell(tab, "Tenor", 120, 4)
  ring_for(tab, 9s)
  tab.click("Finish")
  expect tab.count(css(".stroke")) == 8
  expect status(tab) == "The gaps were uneven, from 0.609 s to 1.426 s."
}

test "the mother gets the silence and the height that she asks for" {
  said = blanks(:hush, "Not one stroke, though every bell starts at _° or higher.")
  lowest = Setting { height: number(said[0]), notch: 1 }
  expect meets(:hush, []) and Request.hush.allows(Plan(lowest, lowest, lowest))
  for bell in Bell.all {
    expect not meets(:hush, cycle(1, [bell], loudness: 1))
    var plan = Plan(lowest, lowest, lowest)
    plan.set(bell, Setting { ..lowest, height: lowest.height - height_step })
    expect not Request.hush.allows(plan)
  }
}

test "a request sets a lowest height just where its letter says so" (request: Request) {
  expect (request.lowest > 0) == letter(request).terms.contains("°")
}

test "waits are barred just where the letter says so" (request: Request) {
  expect request.may_wait == not letter(request).terms.contains("No bell may wait")
}

test "Miss Pym gets the turns that she asks for" {
  said = blanks(
    :duet,
    "Two bells alternate from start to finish, for _ strokes or more, at least _ seconds apart.",
  )
  (least, apart) = (number(said[0]), milliseconds(said[1]))
  (first, second) = (each(0..3), each(0..3))
  pair = [Bell.all[first], Bell.all[second]]
  for count in 0..30 {
    expect meets(:duet, cycle(count, pair, gaps: [apart])) == (count >= least and first != second)
    expect not meets(:duet, cycle(count, pair, gaps: [apart, apart - 1]))
    expect not meets(:duet, cycle(count, Bell.all))
  }

  expect not meets(:duet, cycle(least + 1, cycle(least, pair).map(it => it.bell) + [pair[1]]))
}

test "the teacher gets the shares that she asks for" {
  share = number(blanks(:noon, "Exactly _ strokes from each of the three bells.")[0])
  around = [share - 1, share, share + 1]
  counts = [around[each(0..3)], around[each(0..3)], around[each(0..3)]]
  bells = Bell.all.flat_map(bell => List.filled(counts[Int(bell)], bell))
  expect meets(:noon, cycle(bells.size, bells)) == counts.all(count => count == share)
}

test "the beekeeper gets the softness that he asks for" {
  said = blanks(:gentle, "_ or more strokes, and none with a loudness over _.")
  (least, limit) = (number(said[0]), number(said[1]))
  for count in 0..30 {
    soft = cycle(count, Bell.all, loudness: limit)
    expect meets(:gentle, soft) == (count >= least)
    for i in 0..count {
      var spoiled = copy soft
      spoiled[i].loudness += 1
      expect not meets(:gentle, spoiled)
    }
  }
}

test "the innkeeper gets the pause that he asks for" {
  said = blanks(
    :ghost,
    "A silence of _ seconds or more between one stroke and the next. No bell may wait, so every Wait stays at 0.",
  )
  for gap in [milliseconds(said[0]) - 1, milliseconds(said[0]), 19_000] {
    is_long = gap >= milliseconds(said[0])
    expect meets(:ghost, cycle(2, [:tenor], gaps: [gap])) == is_long
    expect meets(:ghost, cycle(4, Bell.all, gaps: [300, gap])) == is_long
  }
}

test "the couple get the rounds that they ask for" {
  said = blanks(:wedding, "_, _, _, twice over and nothing more, at least _ seconds apart.")
  (round, apart) = (said[..3].map(word => bell_named(word)), milliseconds(said[3]))
  order = [Bell.all[each(0..3)], Bell.all[each(0..3)], Bell.all[each(0..3)]].list()
  for count in 0..13 {
    expect meets(:wedding, cycle(count, order, gaps: [apart])) == (count == 6 and order == round)
    expect not meets(:wedding, cycle(count, order, gaps: [apart, apart - 1]))
  }

  expect meets(:wedding, cycle(6, round + order)) == (order == round)
}

test "the sisters get the threes and the pauses that they ask for" {
  said = blanks(
    :angelus,
    "Three from the _, then three from the _, then three from the _, and nothing more. Leave at least _ seconds between one bell's last and the next bell's first.",
  )
  (wanted, pause) = (said[..3].map(word => bell_named(word)), milliseconds(said[3]))
  order = [Bell.all[each(0..3)], Bell.all[each(0..3)], Bell.all[each(0..3)]].list()
  bells = order.flat_map(bell => List.filled(3, bell))
  for count in 0..19 {
    expect meets(:angelus, cycle(count, bells, gaps: [1, 1, pause]))
      == (count == 9 and order == wanted)
    expect not meets(:angelus, cycle(count, bells, gaps: [1, 1, pause, 1, 1, pause - 1]))
    expect not meets(:angelus, cycle(count, bells, gaps: [1, 1, pause - 1, 1, 1, pause]))
  }
}

test "the colonel gets the volleys that he asks for" {
  said = blanks(
    :firing,
    "_ strokes, in two volleys of three. Each volley has all three bells in any order, and takes _ seconds at most from first to last.",
  )
  (wanted, limit) = (number(said[0]), milliseconds(said[1]))
  order = [Bell.all[each(0..3)], Bell.all[each(0..3)], Bell.all[each(0..3)]].list()
  has_all = Bell.all.all(bell => order.has(bell))
  for bells in [order + Bell.all, Bell.all + order] {
    for count in 0..13 {
      expect meets(:firing, cycle(count, bells, gaps: [1, limit - 1, 800]))
        == (count == wanted and has_all)
      expect not meets(:firing, cycle(count, bells, gaps: [1, limit, 800, 1, 1]))
      expect not meets(:firing, cycle(count, bells, gaps: [1, 1, 800, limit, 1]))
    }
  }
}

test "the fire warden gets the rounds that she asks for" {
  said = blanks(
    :back_rounds,
    "_, _, _, three times over and nothing more, each stroke at least _ seconds after the one before.",
  )
  (round, apart) = (said[..3].map(word => bell_named(word)), milliseconds(said[3]))
  order = [Bell.all[each(0..3)], Bell.all[each(0..3)], Bell.all[each(0..3)]].list()
  for count in 0..19 {
    expect meets(:back_rounds, cycle(count, order, gaps: [apart]))
      == (count == 9 and order == round)
  }

  expect meets(:back_rounds, cycle(9, round + round + order)) == (order == round)
  for short in 0..8 {
    gaps = List.filled_by(8, i => if i == short { apart - 1 } else { apart })
    expect not meets(:back_rounds, cycle(9, round, gaps: gaps))
  }
}
