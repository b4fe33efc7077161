// Playing a peal: what sounds and when, pausing it, and catching it.
import test_tabs { open_tab, wait }
import ../page_helpers {
  FakeSpeaker, new_game_plan, ring_to_the_end, score, set_bell, set_plan, set_wait, status,
}
import ../rules/bells { Plan, Setting }
import ../rules/peal { Peal }
import ../sound/speaker { Speaker }

with test_tabs, Speaker = FakeSpeaker {}

test "each stroke is played once, at its loudness" {
  set_time_limit(120s)
  tab = open_tab("/")
  tab.set_frame_rate(each(5, 60))
  wait(1s)
  expect Speaker.strike.calls.is_empty()
  tab.click("Release the bells")
  wait(20s)
  played = Speaker.strike.calls.map(call => (call.args.bell, call.args.loudness))
  expect played.size == 15
  expect played == Peal(new_game_plan).strokes.map(stroke => (stroke.bell, stroke.loudness))
}

// Between them, these plans put each height and clapper slider in each of its positions.
test "whatever the sliders say is what's rung" {
  turn = each(0..18)
  settings = [0, 5, 11].map(ahead => Setting((turn + ahead) % 18 * 10, (turn + ahead) % 13 + 1))
  (tab, chosen) = (open_tab("/"), Plan(settings[0], settings[1], settings[2]))
  set_plan(tab, chosen)
  ring_to_the_end(tab)
  expect Speaker.strike.calls.map(call => (call.args.bell, call.args.loudness))
    == Peal(chosen).strokes.map(stroke => (stroke.bell, stroke.loudness))
}

test "a clapper that's still swinging when its bell stops gets its last stroke" {
  tab = open_tab("/")
  set_bell(tab, "Treble", 0, 1)
  set_bell(tab, "Middle", 50, 11)
  set_bell(tab, "Tenor", 0, 1)
  ring_to_the_end(tab)
  expect status(tab) == "That was 8 strokes, which is 1 too many." and score(tab) == "0 of 12 done"
}

test "the rhythm isn't rounded to frames, even in a hurry" {
  tab = open_tab("/")
  tab.set_frame_rate(30)
  speed = each(1.0, 3.0)
  if speed == 3.0 { tab.click("Hurry") }
  tab.click("Release the bells")
  wait(20s)
  (strokes, moments) = (Peal(new_game_plan).strokes, Speaker.moments)
  for i, stroke in strokes {
    expect (moments[i] - moments[0]).is_near(F64(stroke.at - strokes[0].at) / speed, 2.0)
  }
}

test "a peal waits while its tab is hidden" {
  tab = open_tab("/")
  tab.click("Release the bells")
  wait(1500ms)
  tab.hide()
  wait(1m)
  tab.show()
  wait(100ms)
  expect tab.is_visible("Catch the bells") and Speaker.strike.calls.size == 3
}

test "three strokes in turn don't sound as one when a hidden tab is shown again" {
  tab = open_tab("/?bells=70.3-80.3-80.4")
  tab.click("Hurry")
  tab.click("Release the bells")
  wait(200ms)
  tab.hide()
  wait(5s)
  tab.show()
  wait(20ms)
  expect Speaker.strike.calls.size <= 1
}

test "whenever the tab is hidden, the peal goes on from where it was" {
  tab = open_tab("/")
  tab.set_frame_rate(30)
  speed = each(1.0, 3.0)
  if speed == 3.0 { tab.click("Hurry") }
  released = F64(Clock.now().ms())
  tab.click("Release the bells")
  wait(each(100ms, 300ms, 700ms, 1100ms))
  tab.hide()
  wait(5s)
  heard_before = Speaker.moments.size
  tab.show()
  wait(3s)

  // Each later stroke is put off by the pause, and by no more than the speaker's lag and the three
  // frames round the release and the pause.
  (strokes, moments) = (Peal(new_game_plan).strokes, Speaker.moments)
  expect moments.size > heard_before
  for i in heard_before..moments.size {
    expect 5000.0 <= moments[i] - released - F64(strokes[i].at) / speed <= 5140.0
  }
}

test "a wait is played at the peal's pace, and stops while the tab is hidden" {
  tab = open_tab("/?bells=0.1-0.1-50.12.45")
  tab.set_frame_rate(30)
  (speed, pause) = (each(1.0, 3.0), each(0s, 10s))
  if speed == 3.0 { tab.click("Hurry") }
  released = F64(Clock.now().ms())
  tab.click("Release the bells")
  wait(1s)
  if pause > 0s {
    tab.hide()
    wait(pause)
    tab.show()
  }

  // Without a wait, this bell first strikes at 2.529 s.
  wait(7s)
  expect 0.0 <= Speaker.moments[0] - released - F64(pause.ms()) - 7029.0 / speed <= 140.0
}

test "catching the bells ends their strokes" {
  tab = open_tab("/")
  tab.click("Release the bells")
  wait(3s)
  tab.click("Catch the bells")
  played = Speaker.strike.calls.size
  wait(20s)
  expect 0 < played < 15 and Speaker.strike.calls.size == played
}

test "catching the bells at the seventh stroke doesn't count" {
  tab = open_tab("/")
  tab.click("Release the bells")
  wait(3480ms)
  tab.click("Catch the bells")
  wait(20s)
  expect status(tab) == "Caught after 7 strokes. Only a peal that rings to its end is judged."
  expect score(tab) == "0 of 12 done"
}

test "moving a slider ends the peal that's ringing" {
  tab = open_tab("/")
  tab.click("Release the bells")
  wait(1500ms)
  tab.type("Tenor clapper", "3")
  wait(20s)
  expect tab.is_visible("Release the bells") and Speaker.strike.calls.size == 3
}

test "changing a wait catches the bells" {
  tab = open_tab("/")
  tab.click("Release the bells")
  wait(1500ms)
  if each(true, false) { set_wait(tab, "Tenor", 30) } else { tab.click("Tenor 0.1 s later") }
  wait(20s)
  expect status(tab).starts_with("Last peal: Caught after 3 strokes.")
    and Speaker.strike.calls.size == 3
}
