// The sentence about a peal, and how the last peal is shown once the settings differ.
import test_tabs { css, open_tab, wait }
import ../page_helpers {
  FakeSpeaker, open_for_pleasure, open_letter, ring_for, ring_to_the_end, score, set_plan, set_wait,
  status,
}
import ../rules/helpers { solution }
import ../rules/requests { Request }
import ../sound/speaker { Speaker }

with test_tabs, Speaker = FakeSpeaker {}

test "the bells that each tab opens with have their sentence" {
  set_time_limit(120s)
  sentences = [
    "That was 15 strokes, which is 8 too many.",
    "That was 1 double knock, and it takes 3.",
    "That was 6 strokes, and it takes at least 8.",
    "That was 23 strokes, which is 23 too many.",
    "The Tenor spoke out of turn, at stroke 5.",
    "The Treble gave 6 strokes, and not 4.",
    "Stroke 1 had a loudness of 45, and the limit is 20.",
    "The longest silence between strokes was 3.328 s.",
    "The Tenor spoke out of turn, at stroke 2.",
    "The Middle spoke out of turn, at stroke 3.",
    "The first volley took 0.285 s, and the limit is 0.1 s.",
    "The Treble spoke out of turn, at stroke 1.",
    "That was 40 strokes.",
  ]
  tab = open_tab("/")
  for i, sentence in sentences {
    if Request.all.get(i) is some(request) {
      open_letter(tab, request)
    } else {
      tab.click("Ring for pleasure")
    }

    for name in ["Release the bells", "Finish"] { tab.click(name) }
    expect status(tab) == sentence
  }
}

test "ringing for pleasure is counted, but not judged" {
  tab = open_tab("/")
  tab.click("Ring for pleasure")
  set_plan(tab, solution(:seven))
  ring_to_the_end(tab)
  expect status(tab) == "That was 7 strokes." and score(tab) == "0 of 12 done"
}

test "the last peal is faded, and called the last, for just as long as a setting differs" {
  tab = open_for_pleasure((0, 1), (50, 11), (0, 1))
  ring_to_the_end(tab)
  for (slider, other, same) in [("wait", 15, 0), ("height", 60, 50), ("clapper", 12, 11)] {
    tab.type("Middle {slider}", "{other}")
    expect status(tab) == "Last peal: That was 8 strokes."
    expect tab.count(css(".outdated .stroke")) == 8
    tab.type("Middle {slider}", "{same}")
    expect status(tab) == "That was 8 strokes." and tab.count(css(".outdated")) == 0
  }
}

test "a caught peal stays on show, faded, even while every bell is down" {
  tab = open_for_pleasure((0, 1), (0, 1), (50, 12))
  ring_for(tab, 3s)
  tab.click("Catch the bells")
  expect status(tab) == "Caught after 1 stroke."
  for (height, sentence, faded) in [
    (0, "Raise at least one bell.", 1),
    (60, "Last peal: Caught after 1 stroke.", 1),
    (50, "Caught after 1 stroke.", 0),
  ] {
    tab.type("Tenor height", "{height}")
    expect status(tab) == sentence
    expect tab.count(css(".stroke")) == 1 and tab.count(css(".outdated .stroke")) == faded
  }
}

test "a peal that's still ringing isn't faded by another tab's sliders" {
  (tab, other) = (open_tab("/"), open_tab("/"))
  tab.click("Release the bells")
  set_wait(other, "Tenor", 60)
  wait(3s)
  expect status(tab) == "Listen…" and tab.count(css(".outdated")) == 0
  expect tab.count(css(".stroke.bell-tenor")) == 1 and tab.count(css(".held")) == 0
  tab.click("Catch the bells")
  expect status(tab).starts_with("Last peal: Caught") and tab.count(css(".outdated")) == 1
}
