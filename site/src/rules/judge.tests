import ./helpers { solution }
import ./peal { Peal }

// Reads "1@500 3@900!" as a soft Treble at half a second, and then a Tenor that's just too loud.
fn read_strokes(text: Str) -> List<Stroke> {
  text.words().list().map(word => {
    (number, some(time)) = word.cut('@') else panic("{word} has no time")
    Stroke {
      bell: Bell.all[(number.to_int() else panic("{word} has no bell")) - 1],
      at: time.replace("!", "").to_int() else panic("{word} has no time"),
      loudness: if time.ends_with("!") { 21 } else { 20 },
    }
  })
}

// Reads "121" as the Treble, the Middle and the Treble, a second apart.
fn in_turn(bells: Str) -> List<Stroke> {
  List.filled_by(bells.size, i => Stroke {
    bell: Bell.all[Int(bells[i] - '1')],
    at: i * 1000,
    loudness: 20,
  })
}

test "seven means seven, on any bells, even if two sound together" {
  expect judge(:seven, in_turn("1231233")) == :met
  expect judge(:seven, read_strokes("1@5 2@5 3@5 1@9 2@9 3@9 1@20")) == :met
  expect judge(:seven, in_turn("123123")) == :missed(:wrong_count(6, 7))
  expect judge(:seven, in_turn("12312312")) == :missed(:wrong_count(8, 7))
}

test "a double knock is one bell twice, whatever sounds between" {
  expect judge(:knocks, read_strokes("1@0 2@100 1@400 3@2000 3@2200 3@5000 3@5400")) == :met
  expect judge(:knocks, read_strokes("1@0 1@401 3@2000 3@2200 3@5000 3@5400"))
    == :missed(:too_few_doubles(2, 3))
  expect judge(:knocks, read_strokes("1@0 2@100 3@200")) == :missed(:too_few_doubles(0, 3))
}

test "steady strokes are the Tenor's, and their gaps differ by at most 0.3 s" {
  six = "3@0 3@1000 3@2000 3@3000 3@4000 3@5000"
  expect judge(:steady, read_strokes("{six} 3@6200 3@7100")) == :met
  expect judge(:steady, read_strokes("{six} 3@6200 3@7099")) == :missed(:uneven(899, 1200))
  expect judge(:steady, in_turn("3333333")) == :missed(:too_few(7, 8))
  expect judge(:steady, in_turn("333333332")) == :missed(:out_of_turn(8))
}

test "silence means not one stroke" {
  expect judge(:hush, []) == :met and judge(:hush, in_turn("2")) == :missed(:wrong_count(1, 0))
}

test "any two bells may alternate, but to the very end, and without a third or a tie" {
  expect judge(:duet, in_turn(each("121212", "3131313", "232323"))) == :met
  expect judge(:duet, in_turn("1212122")) == :missed(:out_of_turn(6))
  expect judge(:duet, in_turn("121312")) == :missed(:out_of_turn(3))
  expect judge(:duet, in_turn("111111")) == :missed(:out_of_turn(1))
  expect judge(:duet, in_turn("12121")) == :missed(:too_few(5, 6))
  expect judge(:duet, read_strokes("1@0 2@100 1@900 2@1000 1@2000 2@2100")) == :met
  expect judge(:duet, read_strokes("1@0 2@100 1@900 2@900 1@2000 2@2100")) == :missed(:clash(3))
}

test "fair shares are four from each bell, in any order" {
  expect judge(:noon, in_turn("112233332211")) == :met
  expect judge(:noon, in_turn("112233333211")) == :missed(:wrong_share(:middle, 3, 4))
}

test "the bees allow a loudness of 20, and blame the first stroke that's over it" {
  expect judge(:gentle, in_turn("111111")) == :met
  expect judge(:gentle, read_strokes("1@0 1@1 2@2! 1@3 1@4 1@5!")) == :missed(:too_loud(2, 20))
}

test "the ghost's five seconds lie between one stroke and the next" {
  expect judge(:ghost, read_strokes("1@100 2@5100")) == :met
  expect judge(:ghost, read_strokes("1@100 2@101 1@5100")) == :missed(:no_pause(4999))
  expect judge(:ghost, read_strokes("1@9000")) == :missed(:no_pause(none))
}

test "wedding rounds go from the Treble down, just twice" {
  expect judge(:wedding, in_turn("123123")) == :met
  expect judge(:wedding, in_turn("123132")) == :missed(:out_of_turn(4))
  expect judge(:wedding, in_turn("1231231")) == :missed(:wrong_count(7, 6))
}

test "the Angelus wants its pauses between the bells, and not within them" {
  expect judge(:angelus, read_strokes("1@0 1@1 1@2 2@1502 2@1503 2@1504 3@3004 3@3005 3@3006"))
    == :met
  expect judge(:angelus, in_turn("111222333")) == :missed(:too_soon(3, 1500))
  expect judge(:angelus, in_turn("111223233")) == :missed(:out_of_turn(5))
  expect judge(:angelus, in_turn("1112223331")) == :missed(:wrong_count(10, 9))
}

test "a volley is timed from its first stroke to its last, and has each bell once" {
  expect judge(:firing, read_strokes("1@0 2@0 3@0 3@900 1@950 2@1000")) == :met
  expect judge(:firing, read_strokes("1@0 2@0 3@0 3@900 1@950 2@1001"))
    == :missed(:slow_volley(5, 100))
  expect judge(:firing, read_strokes("1@0 2@0 1@100 3@900 2@900 3@1000"))
    == :missed(:twice_in_volley(2))
  expect judge(:firing, read_strokes("1@0 2@0 3@0 3@900 3@950 2@1000"))
    == :missed(:twice_in_volley(4))
  expect judge(:firing, read_strokes("1@0 2@0 3@0")) == :missed(:wrong_count(3, 6))
}

test "back rounds keep their distance from one round to the next, too" {
  expect judge(:back_rounds, in_turn("321321321")) == :met
  expect judge(:back_rounds, in_turn("123123123")) == :missed(:out_of_turn(0))
  expect judge(
    :back_rounds,
    read_strokes("3@0 2@200 1@400 3@599 2@800 1@1000 3@1200 2@1400 1@1600"),
  ) == :missed(:too_soon(3, 200))
}

test "every request can be met by real bells" (request: Request) {
  plan = solution(request)
  expect Bell.all.all(bell => plan.of(bell).height >= request.lowest)
  expect judge(request, Peal(plan).strokes) == :met
}
