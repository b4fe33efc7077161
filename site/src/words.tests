test seconds {
  5000 => "5 s"
  400  => "0.4 s"
  4999 => "4.999 s"
}

fn said(fault: Fault) -> Text {
  explain(fault, [
    Stroke { bell: :treble, at: 500, loudness: 9 },
    Stroke { bell: :tenor, at: 540, loudness: 33 },
    Stroke { bell: :middle, at: 689, loudness: 9 },
    Stroke { bell: :tenor, at: 900, loudness: 9 },
    Stroke { bell: :tenor, at: 950, loudness: 9 },
    Stroke { bell: :treble, at: 1001, loudness: 9 },
  ])
}

test said {
  :wrong_count(1, 0)          => "That was 1 stroke, which is 1 too many."
  :wrong_count(4, 7)          => "That was 4 strokes, which is 3 too few."
  :too_few(5, 6)              => "That was 5 strokes, and it takes at least 6."
  :wrong_share(:middle, 3, 4) => "The Middle gave 3 strokes, and not 4."
  :too_few_doubles(1, 3)      => "That was 1 double knock, and it takes 3."
  :out_of_turn(1)             => "The Tenor spoke out of turn, at stroke 2."
  :clash(1)                   => "Strokes 1 and 2 clashed, only 0.04 s apart."
  :too_loud(1, 20)            => "Stroke 2 had a loudness of 33, and the limit is 20."
  :uneven(300, 1250)          => "The gaps were uneven, from 0.3 s to 1.25 s."
  :no_pause(4999)             => "The longest silence between strokes was 4.999 s."
  :no_pause(none)             => "It takes two strokes to have a silence between them."
  :too_soon(2, 200)           => "Strokes 2 and 3 were only 0.149 s apart, and it takes 0.2 s."
  :twice_in_volley(4)         => "The Tenor spoke twice in the second volley, at stroke 5."
  :slow_volley(2, 100)        => "The first volley took 0.189 s, and the limit is 0.1 s."
  :slow_volley(5, 100)        => "The second volley took 0.101 s, and the limit is 0.1 s."
}
