// What the Finish button and its key do. That it holds still is tested in views/steady.tests.
import test_tabs { BrowserTab, css, open_tab, wait }
import ./page_helpers {
  FakeSpeaker, counts, drawn_angle, firing_readings, open_for_pleasure, pleasure_readings, readings,
  ring_for, ring_to_the_end, saved, score, set_solution, set_wait, status, waits,
}
import ./rules/bells { Bell }
import ./sound/speaker { Speaker }

with test_tabs, Speaker = FakeSpeaker {}

fn notebook(tab: BrowserTab) -> List<List<Text>> { Bell.all.map(bell => counts(tab, bell.title)) }

test "Finish gives the verdict at once, and what it earns is saved" {
  tab = open_tab("/")
  set_solution(tab, :firing)
  ring_for(tab, 6s)
  tab.click("Finish")
  expect status(tab) == "Just what was asked for!" and score(tab) == "1 of 12 done"
  expect ["treble", "middle", "tenor"].map(bell => drawn_angle(tab, bell)) == [80.0, 40.0, 70.0]
  expect tab.is_visible("Release the bells") and tab.is_disabled("Finish")
  expect notebook(tab) == [["2"], ["2"], ["2"]] and tab.count(css(".mark")) == 6
  tab.reload()
  expect tab.is_visible("11. Firing the bells (done)") and score(tab) == "1 of 12 done"
}

test "F explains a miss, and leaves Hurry and the sliders alone" {
  tab = open_tab("/")
  set_solution(tab, :firing)
  set_wait(tab, "Middle", 28)
  tab.click("Hurry")
  ring_for(tab, 8s / 3)
  expect tab.is_enabled("Finish")
  tab.press("f")
  expect status(tab) == "The first volley took 0.189 s, and the limit is 0.1 s."
  expect score(tab) == "0 of 12 done" and notebook(tab) == [["2"], ["2"], ["2"]]
  expect tab.is_checked("Hurry")
  expect readings(tab) == firing_readings and waits(tab) == ["0 s", "2.8 s", "2.3 s"]
}

test "Finish can't undo a catch" {
  tab = open_tab("/")
  set_solution(tab, :firing)
  ring_for(tab, 6s)
  tab.click("Catch the bells")
  before = (tab.screen(), saved(tab))
  tab.press("f")
  expect (tab.screen(), saved(tab)) == before and tab.is_disabled("Finish")
  expect status(tab) == "Caught after 6 strokes. Only a peal that rings to its end is judged."
  expect score(tab) == "0 of 12 done" and tab.count(css(".unheard")) == 3
}

test "Finish can't judge a peal that a slider or another request ended, or one that's over" {
  tab = open_tab("/")
  set_solution(tab, :firing)
  ring_for(tab, 6s)
  match each("slider", "request", "over") {
    "slider" => for tenths in [28, 27] { set_wait(tab, "Middle", tenths) }
    "request" => for name in ["1. Seven o'clock", "11. Firing the bells"] { tab.click(name) }
    else => wait(10s)
  }

  before = (tab.screen(), saved(tab))
  tab.press("f")
  expect (tab.screen(), saved(tab)) == before and tab.is_disabled("Finish")
}

test "a double click on Finish counts a peal for pleasure, and the next one starts afresh" {
  tab = open_for_pleasure((60, 1), (0, 1), (0, 1))
  before = tab.screen()
  tab.press("f")
  expect tab.is_disabled("Finish") and tab.screen() == before

  ring_for(tab, 4s)
  tab.double_click("Finish")
  wait(1s)
  expect status(tab) == "That was 3 strokes." and Speaker.strike.calls.size == 3
  expect notebook(tab) == [["3"], [], []]

  tab.click("Release the bells")
  expect tab.attribute(css(".playhead"), "x1") == "0%" and tab.count(css(".stroke")) == 0
  wait(3s)
  expect tab.texts(css(".stroke-list li")).map(line => Text(line.cut(',').0))
    == ["Stroke 1: Treble at 0.394 s", "Stroke 2: Treble at 0.85 s", "Stroke 3: Treble at 2.019 s"]
  expect status(tab) == "Listen…" and Speaker.strike.calls.size == 6
}

test "finishing at the seventh stroke doesn't pass for seven, and the rest never sound" {
  tab = open_tab("/")
  tab.click("Release the bells")
  wait(3480ms)
  tab.click("Finish")
  expect status(tab) == "That was 15 strokes, which is 8 too many." and score(tab) == "0 of 12 done"
  expect notebook(tab) == [["4"], ["4"], ["7"]] and tab.count(css(".stroke")) == 15
  wait(20s)
  expect Speaker.strike.calls.size == 7
}

test "finishing before the first stroke doesn't pass for silence" {
  tab = open_tab("/")
  tab.click("4. The baby's asleep")
  tab.click("Release the bells")
  tab.press("f")
  expect status(tab).ends_with("too many.") and score(tab) == "0 of 12 done"
  expect Speaker.strike.calls.is_empty()
}

// These are before the first frame, during two bells' waits, between the volleys and after them.
test "whenever it's finished, a peal leaves the page and the save as ringing it out does" {
  set_time_limit(120s)
  (finished, rung_out) = (open_tab("/"), open_tab("/", browser: "other"))
  for tab in [finished, rung_out] { set_solution(tab, :firing) }
  ring_for(finished, each(0s, 1s, 4500ms, 12s))
  finished.click("Finish")
  ring_to_the_end(rung_out)
  for tab in [finished, rung_out] { tab.click("List the strokes") }
  expect finished.texts(css("main")) == rung_out.texts(css("main"))
    and saved(finished) == saved(rung_out)
}

test "a release just after Finish rings one peal, at its own pace" {
  tab = open_tab("/")
  ring_for(tab, 1s)
  for key in ["f", "r"] { tab.press(key) }
  wait(3s)
  expect status(tab) == "Listen…" and tab.count(css(".stroke")) == 6
}

test "finishing a link's bells doesn't save them" {
  tab = open_tab("/?bells=60.1-0.1-50.12.15")
  ring_for(tab, 1s)
  tab.click("Finish")
  expect status(tab) == "That was 10 strokes." and waits(tab) == ["0 s", "0 s", "1.5 s"]
  tab.click("Back to my own bells")
  expect readings(tab) == pleasure_readings
}

test "Finish ends only its own tab's peal, and keeps a setting that another tab changed" {
  (tab, other) = (open_tab("/"), open_tab("/"))
  set_solution(tab, :firing)
  for it in [tab, other] { ring_for(it, 1s) }
  third = open_tab("/")
  third.click("11. Firing the bells")
  set_wait(third, "Treble", 5)
  wait(100ms)
  tab.click("Finish")
  expect status(tab) == "Last peal: Just what was asked for!" and status(other) == "Listen…"
  expect waits(tab) == ["0.5 s", "2.7 s", "2.3 s"]
  other.click("Finish")
  expect status(other) == "That was 15 strokes, which is 8 too many."
  expect score(other) == "1 of 12 done" and counts(other, "Tenor") == ["7", "2"]
}
