// The sentence about a peal, and how the last peal is shown once the settings differ.
import test_tabs { css, open_tab, wait }
import ../page_helpers {
  FakeSpeaker, open_for_pleasure, ring_to_the_end, score, set_plan, set_wait, status,
}
import ../rules/helpers { solution }
import ../sound/speaker { Speaker }

with test_tabs, Speaker = FakeSpeaker {}

test "ringing for pleasure is counted, but not judged" {
  tab = open_tab("/")
  tab.click("Ring for pleasure")
  set_plan(tab, solution(:seven))
  ring_to_the_end(tab)
  expect status(tab) == "That was 7 strokes." and score(tab) == "0 of 12 done"
}

test "the last peal is faded, and called the last, for just as long as a setting differs" {
  tab = open_for_pleasure((0, 1), (50, 11), (0, 1))
  ring_to_the_end(tab)
  for (slider, other, same) in [("wait", 15, 0), ("height", 60, 50), ("clapper", 12, 11)] {
    tab.type("Middle {slider}", "{other}")
    expect status(tab) == "Last peal: That was 8 strokes."
    expect tab.count(css(".outdated .stroke")) == 8
    tab.type("Middle {slider}", "{same}")
    expect status(tab) == "That was 8 strokes." and tab.count(css(".outdated")) == 0
  }
}

test "a peal that's still ringing isn't faded by another tab's sliders" {
  (tab, other) = (open_tab("/"), open_tab("/"))
  tab.click("Release the bells")
  set_wait(other, "Tenor", 60)
  wait(3s)
  expect status(tab) == "Listen…" and tab.count(css(".outdated")) == 0
  expect tab.count(css(".stroke.bell-tenor")) == 1 and tab.count(css(".held")) == 0
  tab.click("Catch the bells")
  expect status(tab).starts_with("Last peal: Caught") and tab.count(css(".outdated")) == 1
}
