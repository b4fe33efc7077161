import test_tabs { BrowserTab, css, open_tab, role, wait }
import ../page_helpers {
  FakeSpeaker, counts, open_letter, readings, ring_to_the_end, set_bell, set_wait, status, waits,
}
import ../sound/speaker { Speaker }

with test_tabs, Speaker = FakeSpeaker {}

test "each bell's count is noted in its own square, and outlasts a reload" {
  tab = open_tab("/")
  expect counts(tab, "Tenor").is_empty()
  ring_to_the_end(tab)
  set_bell(tab, "Tenor", 100, 7)
  set_bell(tab, "Middle", 0, 7)
  ring_to_the_end(tab)
  tab.reload()
  expect counts(tab, "Treble") == ["4"] and counts(tab, "Middle") == ["4"]
  expect counts(tab, "Tenor") == ["7", "0"]

  // The twelfth column, and the thirteenth row from the top.
  square = css(`.square[data-tip="50°, 120 cm: 7 strokes"]`)
  expect tab.attribute(square, "transform") == "translate(278 180)"
}

test "a bell that's caught isn't noted, but one that had already stopped is" {
  tab = open_tab("/")
  tab.set_frame_rate(5)
  tab.click("Release the bells")
  wait(12s)
  tab.click("Catch the bells")
  expect counts(tab, "Tenor") == ["7"] and counts(tab, "Middle").is_empty()
}

fn page_shown(tab: BrowserTab) -> Text { tab.texts(css(".notebook [aria-selected=true]")).join("") }

test "the notebook shows the bell last touched since the letter was opened, or the first that's up" {
  tab = open_tab("/")
  open_letter(tab, :steady)
  expect page_shown(tab) == "Tenor"
  set_wait(tab, "Middle", 1)
  expect page_shown(tab) == "Middle"
  open_letter(tab, :seven)
  expect page_shown(tab) == "Treble"
  open_letter(tab, :steady)
  expect page_shown(tab) == "Tenor"

  // Neither turning the page nor pressing the open letter's tab ends a peal.
  tab.click("Release the bells")
  tab.click(role(:tab, "Treble"))
  expect page_shown(tab) == "Treble" and status(tab) == "Listen…"
  open_letter(tab, :steady)
  expect page_shown(tab) == "Treble" and status(tab) == "Listen…"
}

test "picking a square sets the bell that was last touched" {
  tab = open_tab("/")
  tab.type("Middle height", "30")
  tab.click(css(`.square[data-tip="140°, 95 cm"]`))
  expect readings(tab) == "70° 40 cm 140° 95 cm 50° 120 cm"
  expect tab.texts(css(".foot")) == ["45 cm", "60 cm", "75 cm", "90 cm", "105 cm"]
  expect tab.attribute(css(".side", text: "150°"), "y") == "41"
  expect tab.attribute(css(".current"), "x") == "256"
    and tab.attribute(css(".current"), "y") == "45"
}

test "a square below the request's lowest height can't be picked" {
  tab = open_tab("/")
  tab.click("4. The baby's asleep")
  tab.click(css(`.square[data-tip="80°, 64 cm"]`))
  expect readings(tab) == "90° 48 cm 90° 90 cm 90° 66 cm"
}

test "picking a square leaves the wait alone" {
  tab = open_tab("/")
  set_wait(tab, "Middle", 15)
  tab.click(css(`.square[data-tip="140°, 95 cm"]`))
  expect readings(tab) == "70° 40 cm 140° 95 cm 50° 120 cm"
    and waits(tab) == ["0 s", "1.5 s", "0 s"]
}
