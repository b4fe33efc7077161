// The pencil marks, as the timeline shows them.
import test_tabs { BrowserTab, css, role, wait }
import ../page_helpers {
  FakeSpeaker, open_for_pleasure, open_lists, open_window, ring_to_the_end, set_bell, set_wait,
  waits,
}
import ../rules/bells { Bell }
import ../sound/speaker { Speaker }

with test_tabs, Speaker = FakeSpeaker {}

fn unheard(tab: BrowserTab) -> List<Text> { tab.texts(css(".unheard")) }

// The lists have to be open.
fn listed_marks(tab: BrowserTab) -> List<Text> { tab.texts(css(".mark-list li")) }

test "a bell that's been heard is marked, its marks move with its wait, and it strikes on them" {
  tab = open_for_pleasure((0, 1), (50, 11), (0, 1))
  expect unheard(tab) == ["Middle: Not heard yet"] and tab.count(css(".mark")) == 0
  expect tab.is_visible("The notebook has no strokes for these settings.")
  ring_to_the_end(tab)
  expect unheard(tab).is_empty() and tab.count(css(".mark")) == 8
  expect listed_marks(tab)[0] == "Mark 1: Middle at 2.224 s"
  expect listed_marks(tab)[7] == "Mark 8: Middle at 8.863 s"

  set_wait(tab, "Middle", 15)
  times = ["3.724", "4.501", "5.479", "6.478", "7.451", "8.434", "9.404", "10.363"]
  expected = List.filled_by(8, i => "Mark {i + 1}: Middle at {times[i]} s")
  expect listed_marks(tab) == expected and Speaker.strike.calls.size == 8
  expect tab.texts(css(".stroke-list li"))[0] == "Stroke 1: Middle at 2.224 s, loudness 32"

  set_wait(tab, "Treble", 60)
  ring_to_the_end(tab)
  for i, loudness in [32, 39, 14, 15, 12, 12, 10, 8] {
    dot = css(".stroke[data-tip=\"Stroke {i + 1}: Middle at {times[i]} s, loudness {loudness}\"]")
    mark = css(".mark[data-tip=\"{expected[i]}\"]")
    expect ["cx", "cy"].all(name => tab.attribute(dot, name) == tab.attribute(mark, name))
  }

  tab.type("Middle clapper", "12")
  expect unheard(tab) == ["Middle: Not heard yet"] and tab.count(css(".mark")) == 0
  tab.type("Middle clapper", "11")
  tab.reload()
  tab.click("Ring for pleasure")
  open_lists(tab)
  expect waits(tab) == ["6 s", "1.5 s", "0 s"] and listed_marks(tab) == expected
}

test "a bell that's caught after its wait stays unheard, and has marks once it has finished" {
  tab = open_for_pleasure((60, 1), (0, 1), (170, 13))
  set_wait(tab, "Tenor", 60)
  tab.set_frame_rate(5)
  tab.click("Release the bells")
  wait(15s)
  tab.click("Catch the bells")
  expect unheard(tab) == ["Tenor: Not heard yet"] and tab.count(css(".mark")) == 3
  expect tab.count(css(".mark.bell-treble")) == 3

  (pace, length) = each((1, 26_700ms), (3, 8900ms))
  if pace == 3 { tab.click("Hurry") }
  tab.set_frame_rate(10)
  tab.click("Release the bells")
  wait(length - 100ms)
  expect tab.is_visible("Catch the bells")
  wait(400ms)
  expect tab.is_visible("Release the bells") and unheard(tab).is_empty()
  lines = tab.texts(css(".stroke-list li"))
  expect lines.size == 20 == tab.count(css(".mark"))
  expect lines[3].starts_with("Stroke 4: Tenor at 8.105 s,")
  expect lines[19].starts_with("Stroke 20: Tenor at 24.915 s,")
}

test "a setting that was heard to be silent has no marks, and isn't called unheard" {
  tab = open_for_pleasure((0, 1), (0, 1), (100, 7))
  expect unheard(tab) == ["Tenor: Not heard yet"]
  ring_to_the_end(tab)
  expect unheard(tab).is_empty() and tab.count(css(".mark")) == 0
}

test "every mark is in view, whether or not there's a peal on the timeline" {
  tab = open_for_pleasure((0, 1), (0, 1), (170, 13))
  tab.click("Hurry")
  ring_to_the_end(tab)
  if each(true, false) {
    for name in ["1. Seven o'clock", "Ring for pleasure"] { tab.click(name) }
  } else {
    set_bell(tab, "Tenor", 10, 13)
    ring_to_the_end(tab)
    set_bell(tab, "Tenor", 170, 13)
  }

  // Without a wait, the last stroke is at 18.915 s.
  for (tenths, span) in [(0, 20_000.0), (10, 20_000.0), (11, 25_000.0), (60, 25_000.0)] {
    set_wait(tab, "Tenor", tenths)
    expect tab.attribute(css(`.mark[data-tip^="Mark 17:"]`), "cx")
      == "{F64((18_915 + tenths * 100) * 100) / span}%"
  }
}

test "a lane says that it's unheard in that lane" {
  tab = open_window(each(340, 1280), 800)
  lanes = tab.bounding_box(role(:img, "A timeline of 0 strokes"))
  for i, bell in Bell.all {
    words = tab.bounding_box(css(".unheard.bell-{bell.name}"))
    expect (words.y + words.height / 2.0 - lanes.y).is_near(20.0 + 40.0 * F64(i), 1.0)
    expect lanes.x < words.x and words.x + words.width < lanes.x + lanes.width
  }
}

test "on a phone, a slider stays under the finger as the list of marks grows and shrinks" {
  tab = open_for_pleasure((0, 1), (50, 11), (0, 1))
  tab.resize(390, 800)
  ring_to_the_end(tab)
  var places = List<F64>()
  for (height, marks) in [(50, 8), (60, 0)] {
    tab.type("Middle height", "{height}")
    expect listed_marks(tab).size == marks
    places.push(tab.bounding_box("Middle height").y - tab.bounding_box(css(".tower")).y)
  }

  expect places[0] == places[1]
}
