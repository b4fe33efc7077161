// The page's wording for things that the rules keep as numbers and cases.
import ./rules/judge { Fault }
import ./rules/strokes { Stroke }

// Strokes are judged to the millisecond, so nothing is rounded away.
pub fn seconds(milliseconds: Int) -> Text { "{F64(milliseconds) / 1000.0} s" }

pub fn stroke_count(count: Int) -> Text { count.with_noun("stroke", "strokes") }

pub fn describe(index: Int, stroke: Stroke) -> Text {
  "Stroke {index + 1}: {stroke.bell.title} at {seconds(stroke.at)}, loudness {stroke.loudness}"
}

pub fn describe_mark(index: Int, mark: Stroke) -> Text {
  "Mark {index + 1}: {mark.bell.title} at {seconds(mark.at)}"
}

pub fn explain(fault: Fault, strokes: [Stroke]) -> Text {
  match fault {
    :wrong_count(struck, wanted) if struck > wanted =>
      "That was {stroke_count(struck)}, which is {struck - wanted} too many."
    :wrong_count(struck, wanted) =>
      "That was {stroke_count(struck)}, which is {wanted - struck} too few."
    :too_few(struck, wanted) => "That was {stroke_count(struck)}, and it takes at least {wanted}."
    :wrong_share(bell, struck, wanted) =>
      "The {bell.title} gave {stroke_count(struck)}, and not {wanted}."
    :too_few_doubles(struck, wanted) =>
      "That was {struck.with_noun("double knock", "double knocks")}, and it takes {wanted}."
    :out_of_turn(i) => "The {strokes[i].bell.title} spoke out of turn, at stroke {i + 1}."
    :clash(i) =>
      "Strokes {i} and {i + 1} clashed, only {seconds(strokes[i].at - strokes[i - 1].at)} apart."
    :too_loud(i, limit) =>
      "Stroke {i + 1} had a loudness of {strokes[i].loudness}, and the limit is {limit}."
    :uneven(shortest, longest) =>
      "The gaps were uneven, from {seconds(shortest)} to {seconds(longest)}."
    :no_pause(some(longest)) => "The longest silence between strokes was {seconds(longest)}."
    :no_pause(none) => "It takes two strokes to have a silence between them."
    :too_soon(i, least) => {
      gap = seconds(strokes[i].at - strokes[i - 1].at)
      "Strokes {i} and {i + 1} were only {gap} apart, and it takes {seconds(least)}."
    }
    :twice_in_volley(i) =>
      "The {strokes[i].bell.title} spoke twice in the {volley_of(i)} volley, at stroke {i + 1}."
    :slow_volley(i, limit) => {
      length = seconds(strokes[i].at - strokes[i - 2].at)
      "The {volley_of(i)} volley took {length}, and the limit is {seconds(limit)}."
    }
  }
}

fn volley_of(index: Int) -> Str {
  if index < 3 { "first" } else { "second" }
}
