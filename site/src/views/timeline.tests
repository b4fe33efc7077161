import test_tabs { css, open_tab, wait }
import ../page_helpers { FakeSpeaker, number_in, ring_to_the_end, set_bell, status }
import ../sound/speaker { Speaker }

with test_tabs, Speaker = FakeSpeaker {}

test "before any peal, the timeline says what it's for" {
  tab = open_tab("/")
  expect tab.texts(css(".tallies li")) == ["Treble 0", "Middle 0", "Tenor 0"]
  expect tab.is_visible("Each stroke will be drawn here as you hear it.")
  tab.click("Release the bells")
  expect not tab.is_visible("Each stroke will be drawn here as you hear it.")
}

test "the timeline has a dot for each stroke that has sounded, and none ahead of it" {
  tab = open_tab("/")
  tab.set_frame_rate(10)
  tab.click("Release the bells")
  for _ in 0..60 {
    wait(250ms)
    expect tab.count(css(".stroke")) == Speaker.strike.calls.size
  }

  expect tab.texts(css(".tallies li")) == ["Treble 4", "Middle 4", "Tenor 7"]
  expect tab.count(css(".thread")) == 14
}

test "a dot is in its bell's lane, at its time, and as large as it was loud" {
  tab = open_tab("/")
  tab.set_frame_rate(5)
  tab.click("Release the bells")
  wait(20s)
  dot = `.stroke[data-tip="Stroke 7: Tenor at 3.403 s, loudness 44"]`
  expect tab.texts(css(".timeline text")) == ["0 s", "5 s", "10 s", "15 s", "20 s"]
  expect tab.attribute(css(dot), "cx") == "{340300.0 / 20000.0}%"
  expect tab.attribute(css(dot), "cy") == "100"
  expect tab.attribute(css(dot), "r")?.to_float()?.round_to(2) == 9.46

  // The Tenor's trace starts 50 degrees up, and is at its far side 1.15 seconds later.
  trace = ".trace.bell-tenor polyline"
  expect number_in(tab, trace, "points", "0,", " ") == -50.0
  expect number_in(tab, trace, "points", " 1150,", " ") == 43.0
}

test "the stroke that was at fault is ringed on the timeline" {
  tab = open_tab("/")
  tab.click("3. Fog on the river")
  set_bell(tab, "Tenor", 50, 12)
  set_bell(tab, "Middle", 80, 7)
  ring_to_the_end(tab)
  expect status(tab) == "The Middle spoke out of turn, at stroke 4."
  expect tab.attribute(css(".culprit"), "cx") == "{516700.0 / 15000.0}%"
  expect tab.attribute(css(".culprit"), "cy") == "60"
}

test "a caught peal keeps its dots until the next release" {
  tab = open_tab("/")
  tab.click("Release the bells")
  wait(3s)
  tab.click("Catch the bells")
  wait(5s)
  expect 0 < tab.count(css(".stroke")) == Speaker.strike.calls.size
  tab.click("Release the bells")
  expect tab.count(css(".stroke")) == 0
}

test "the playhead keeps time, and the thread joins each stroke to the next" {
  tab = open_tab("/")
  tab.click("Release the bells")
  wait(1500ms)
  playhead = tab.attribute(css(".playhead"), "x1")?.replace("%", "").to_float() else 0.0
  expect playhead.is_near(7.5, 0.2)

  // The Treble's second stroke is followed by the Middle's first.
  thread = css(`.thread[y2="60"]`)
  expect ["x1", "y1", "x2"].map(name => tab.attribute(thread, name) else "")
    == ["{88300.0 / 20000.0}%", "20", "6.195%"]
}

test "a keyboard can find out each stroke's time and loudness, as a pointer can" {
  tab = open_tab("/")
  tab.set_frame_rate(5)
  tab.click("Release the bells")
  wait(20s)
  tab.press_in("List the strokes", "enter")
  expect tab.is_visible("Stroke 7: Tenor at 3.403 s, loudness 44")
}

test "the list says all that the dots' tooltips do, however far a peal has got" {
  tab = open_tab("/")
  tab.set_frame_rate(5)
  tab.click("List the strokes")
  tab.click("Release the bells")
  wait(each(100ms, 3s, 20s))
  lines = tab.texts(css(".stroke-list li"))
  expect lines.size == tab.count(css(".stroke"))
  expect tab.is_visible("Nothing has been heard.") == lines.is_empty()
  for i, line in lines {
    expect line.starts_with("Stroke {i + 1}: ")
      and tab.count(css(".stroke[data-tip=\"{line}\"]")) == 1
  }
}
