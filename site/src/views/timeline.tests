import test_tabs { BrowserTab, css, open_tab, role, wait }
import ../page_helpers {
  FakeSpeaker, number_in, open_for_pleasure, open_lists, open_window, ring_to_the_end, set_bell,
  set_wait, status, waits,
}
import ../sound/speaker { Speaker }

with test_tabs, Speaker = FakeSpeaker {}

test "before any peal, the timeline says what it's for" {
  tab = open_tab("/")
  expect tab.texts(css(".tallies li")) == ["Treble 0", "Middle 0", "Tenor 0"]
  expect tab.is_visible("Each stroke will be drawn here as you hear it.")
  tab.click("Release the bells")
  expect not tab.is_visible("Each stroke will be drawn here as you hear it.")
}

test "the timeline has a dot for each stroke that has sounded, and none ahead of it" {
  tab = open_tab("/")
  tab.set_frame_rate(10)
  tab.click("Release the bells")
  for _ in 0..60 {
    wait(250ms)
    expect tab.count(css(".stroke")) == Speaker.strike.calls.size
  }

  expect tab.texts(css(".tallies li")) == ["Treble 4", "Middle 4", "Tenor 7"]
  expect tab.count(css(".thread")) == 14
}

test "a dot is in its bell's lane, at its time, and as large as it was loud" {
  tab = open_tab("/")
  tab.set_frame_rate(5)
  tab.click("Release the bells")
  wait(20s)
  dot = `.stroke[data-tip="Stroke 7: Tenor at 3.403 s, loudness 44"]`
  expect tab.texts(css(".timeline text")) == ["0 s", "5 s", "10 s", "15 s", "20 s"]
  expect tab.attribute(css(dot), "cx") == "{340300.0 / 20000.0}%"
  expect tab.attribute(css(dot), "cy") == "100"
  expect tab.attribute(css(dot), "r")?.to_float()?.round_to(2) == 9.46

  // The Tenor's trace starts 50 degrees up, and is at its far side 1.15 seconds later.
  trace = ".trace.bell-tenor polyline"
  expect number_in(tab, trace, "points", "0,", " ") == -50.0
  expect number_in(tab, trace, "points", " 1150,", " ") == 43.0
}

test "a caught peal keeps its dots until the next release" {
  tab = open_tab("/")
  tab.click("Release the bells")
  wait(3s)
  tab.click("Catch the bells")
  wait(5s)
  expect 0 < tab.count(css(".stroke")) == Speaker.strike.calls.size
  tab.click("Release the bells")
  expect tab.count(css(".stroke")) == 0
}

test "a bell sparks when it's struck, and not before" {
  tab = open_tab("/")
  tab.click("Release the bells")
  wait(2s)
  expect tab.count(css(".bell-tenor .spark")) == 0
  wait(600ms)
  expect tab.count(css(".bell-tenor .spark")) == 1

  // It's on the side where the clapper is.
  side = number_in(tab, ".bell-tenor .clapper", "transform", "rotate(", ")").sign()
  expect number_in(tab, ".bell-tenor .blow", "transform", "rotate(", ")") == side * 28.0
}

test "the playhead keeps time, and the thread joins each stroke to the next" {
  tab = open_tab("/")
  tab.click("Release the bells")
  wait(1500ms)
  playhead = tab.attribute(css(".playhead"), "x1")?.replace("%", "").to_float() else 0.0
  expect playhead.is_near(7.5, 0.2)

  // The Treble's second stroke is followed by the Middle's first.
  thread = css(`.thread[y2="60"]`)
  expect ["x1", "y1", "x2"].map(name => tab.attribute(thread, name) else "")
    == ["{88300.0 / 20000.0}%", "20", "6.195%"]
}

test "a keyboard can find out each stroke's time and loudness, as a pointer can" {
  tab = open_tab("/")
  tab.set_frame_rate(5)
  tab.click("Release the bells")
  wait(20s)
  tab.press_in("List the strokes", "enter")
  expect tab.is_visible("Stroke 7: Tenor at 3.403 s, loudness 44")
}

test "the list says all that the dots' tooltips do, however far a peal has got" {
  tab = open_tab("/")
  tab.set_frame_rate(5)
  tab.click("List the strokes")
  tab.click("Release the bells")
  wait(each(100ms, 3s, 20s))
  lines = tab.texts(css(".stroke-list li"))
  expect lines.size == tab.count(css(".stroke"))
  expect tab.is_visible("Nothing has been heard.") == lines.is_empty()
  for i, line in lines {
    expect line.starts_with("Stroke {i + 1}: ")
      and tab.count(css(".stroke[data-tip=\"{line}\"]")) == 1
  }
}

fn unheard(tab: BrowserTab) -> List<Text> { tab.texts(css(".unheard")) }

// The lists have to be open.
fn listed_marks(tab: BrowserTab) -> List<Text> { tab.texts(css(".mark-list li")) }

test "a bell that's been heard is marked, its marks move with its wait, and it strikes on them" {
  tab = open_for_pleasure((0, 1), (50, 11), (0, 1))
  expect unheard(tab) == ["Middle: Not heard yet"] and tab.count(css(".mark")) == 0
  expect tab.is_visible("The notebook has no strokes for these settings.")
  ring_to_the_end(tab)
  expect unheard(tab).is_empty() and tab.count(css(".mark")) == 8
  expect listed_marks(tab)[0] == "Mark 1: Middle at 2.224 s"
  expect listed_marks(tab)[7] == "Mark 8: Middle at 8.863 s"

  set_wait(tab, "Middle", 15)
  times = ["3.724", "4.501", "5.479", "6.478", "7.451", "8.434", "9.404", "10.363"]
  expected = List.filled_by(8, i => "Mark {i + 1}: Middle at {times[i]} s")
  expect listed_marks(tab) == expected and Speaker.strike.calls.size == 8
  expect tab.texts(css(".stroke-list li"))[0] == "Stroke 1: Middle at 2.224 s, loudness 32"

  set_wait(tab, "Treble", 60)
  ring_to_the_end(tab)
  for i, loudness in [32, 39, 14, 15, 12, 12, 10, 8] {
    dot = css(".stroke[data-tip=\"Stroke {i + 1}: Middle at {times[i]} s, loudness {loudness}\"]")
    mark = css(".mark[data-tip=\"{expected[i]}\"]")
    expect ["cx", "cy"].all(name => tab.attribute(dot, name) == tab.attribute(mark, name))
  }

  tab.type("Middle clapper", "12")
  expect unheard(tab) == ["Middle: Not heard yet"] and tab.count(css(".mark")) == 0
  tab.type("Middle clapper", "11")
  tab.reload()
  tab.click("Ring for pleasure")
  open_lists(tab)
  expect waits(tab) == ["6 s", "1.5 s", "0 s"] and listed_marks(tab) == expected
}

test "a bell that's caught after its wait stays unheard, and has marks once it has finished" {
  tab = open_for_pleasure((60, 1), (0, 1), (170, 13))
  set_wait(tab, "Tenor", 60)
  tab.set_frame_rate(5)
  tab.click("Release the bells")
  wait(15s)
  tab.click("Catch the bells")
  expect unheard(tab) == ["Tenor: Not heard yet"] and tab.count(css(".mark")) == 3
  expect tab.count(css(".mark.bell-treble")) == 3

  (pace, length) = each((1, 26_700ms), (3, 8900ms))
  if pace == 3 { tab.click("Hurry") }
  tab.set_frame_rate(10)
  tab.click("Release the bells")
  wait(length - 100ms)
  expect tab.is_visible("Catch the bells")
  wait(400ms)
  expect tab.is_visible("Release the bells") and unheard(tab).is_empty()
  lines = tab.texts(css(".stroke-list li"))
  expect lines.size == 20 == tab.count(css(".mark"))
  expect lines[3].starts_with("Stroke 4: Tenor at 8.105 s,")
  expect lines[19].starts_with("Stroke 20: Tenor at 24.915 s,")
}

test "a setting that was heard to be silent has no marks, and isn't called unheard" {
  tab = open_for_pleasure((0, 1), (0, 1), (100, 7))
  expect unheard(tab) == ["Tenor: Not heard yet"]
  ring_to_the_end(tab)
  expect unheard(tab).is_empty() and tab.count(css(".mark")) == 0
}

test "every mark is in view, whether or not there's a peal on the timeline" {
  tab = open_for_pleasure((0, 1), (0, 1), (170, 13))
  tab.click("Hurry")
  ring_to_the_end(tab)
  if each(true, false) {
    for name in ["1. Seven o'clock", "Ring for pleasure"] { tab.click(name) }
  } else {
    set_bell(tab, "Tenor", 10, 13)
    ring_to_the_end(tab)
    set_bell(tab, "Tenor", 170, 13)
  }

  // Without a wait, the last stroke is at 18.915 s.
  for (tenths, span) in [(0, 20_000.0), (10, 20_000.0), (11, 25_000.0), (60, 25_000.0)] {
    set_wait(tab, "Tenor", tenths)
    expect tab.attribute(css(`.mark[data-tip^="Mark 17:"]`), "cx")
      == "{F64((18_915 + tenths * 100) * 100) / span}%"
  }
}

test "a lane says that it's unheard in that lane" {
  tab = open_window(each(340, 1280), 800)
  lanes = tab.bounding_box(role(:img, "A timeline of 0 strokes"))
  for i, bell in Bell.all {
    words = tab.bounding_box(css(".unheard.bell-{bell.name}"))
    expect (words.y + words.height / 2.0 - lanes.y).is_near(20.0 + 40.0 * F64(i), 1.0)
    expect lanes.x < words.x and words.x + words.width < lanes.x + lanes.width
  }
}

test "the last peal is faded, and called the last, for just as long as a setting differs" {
  tab = open_for_pleasure((0, 1), (50, 11), (0, 1))
  ring_to_the_end(tab)
  for (slider, other, same) in [("wait", 15, 0), ("height", 60, 50), ("clapper", 12, 11)] {
    tab.type("Middle {slider}", "{other}")
    expect status(tab) == "Last peal: That was 8 strokes."
    expect tab.count(css(".outdated .stroke")) == 8
    tab.type("Middle {slider}", "{same}")
    expect status(tab) == "That was 8 strokes." and tab.count(css(".outdated")) == 0
  }
}

test "a peal that's still ringing isn't faded by another tab's sliders" {
  (tab, other) = (open_tab("/"), open_tab("/"))
  tab.click("Release the bells")
  set_wait(other, "Tenor", 60)
  wait(3s)
  expect status(tab) == "Listen…" and tab.count(css(".outdated")) == 0
  expect tab.count(css(".stroke.bell-tenor")) == 1 and tab.count(css(".held")) == 0
  tab.click("Catch the bells")
  expect status(tab).starts_with("Last peal: Caught") and tab.count(css(".outdated")) == 1
}

test "on a phone, a slider stays under the finger as the list of marks grows and shrinks" {
  tab = open_for_pleasure((0, 1), (50, 11), (0, 1))
  tab.resize(390, 800)
  ring_to_the_end(tab)
  var places = List<F64>()
  for (height, marks) in [(50, 8), (60, 0)] {
    tab.type("Middle height", "{height}")
    expect listed_marks(tab).size == marks
    places.push(tab.bounding_box("Middle height").y - tab.bounding_box(css(".tower")).y)
  }

  expect places[0] == places[1]
}
