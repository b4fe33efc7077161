// What a finger does on a phone: it scrolls the page or sets a bell, and never both.
import test_tabs { BrowserTab, css, wait }
import ./page_helpers {
  FakeSpeaker, open_phone, readings, saved, scroll_to, scrolled, set_plan, status, waits,
}
import ./rules/bells { Bell }
import ./rules/helpers { solution }
import ./sound/speaker { Speaker }

with test_tabs, Speaker = FakeSpeaker {}

const sliders: List<Text> =
  Bell.all.flat_map(bell => ["height", "clapper", "wait"].map(name => "{bell.title} {name}"))

// Where each slider's knob is.
fn knobs(tab: BrowserTab) -> Text { sliders.map(name => tab.value(name)).join(" ") }

fn open_firing() -> BrowserTab {
  tab = open_phone()
  tab.click("11. Firing the bells")
  set_plan(tab, solution(:firing))
  tab
}

fn expect_firing_bells(tab: BrowserTab) {
  expect readings(tab) == "80° 68 cm 40° 50 cm 70° 78 cm"
    and waits(tab) == ["0 s", "2.7 s", "2.3 s"]
  expect knobs(tab) == "80 9 0 40 2 27 70 5 23"
}

fn swipe_from_middle(tab: BrowserTab, slider: Str, down: F64) {
  box = tab.bounding_box(slider)
  tab.finger_down(slider, box.width / 2.0, box.height / 2.0)
  tab.finger_move(slider, box.width / 2.0, box.height / 2.0 + down)
  tab.finger_up()
}

test "a swipe up from any slider scrolls, and leaves a solution as it was" {
  set_time_limit(120s)
  tab = open_firing()
  tab.click("Release the bells")
  tab.click("Finish")
  for slider in sliders {
    scroll_to(tab, slider, 780.0)
    before = scrolled(tab)
    swipe_from_middle(tab, slider, -200.0)
    expect scrolled(tab) > before + 150.0 and status(tab) == "Just what was asked for!"
    expect_firing_bells(tab)
  }

  tab.reload()
  tab.click("11. Firing the bells (done)")
  expect_firing_bells(tab)
}

test "a swipe down from a slider scrolls, and the peal rings on" {
  tab = open_firing()
  scroll_to(tab, "Middle height", 600.0)
  tab.tap("Release the bells")
  wait(1s)
  before = scrolled(tab)
  swipe_from_middle(tab, "Middle height", 150.0)
  expect scrolled(tab) < before - 100.0 and status(tab) == "Listen…"
  wait(15s)
  expect status(tab) == "Just what was asked for!" and tab.count(css(".stroke")) == 6
  expect_firing_bells(tab)
}

fn tap_far_left(tab: BrowserTab, slider: Str) {
  tab.finger_down(slider, 2.0, 15.0)
  tab.finger_up()
}

test "a tap sets a slider and catches the bells, and a sideways drag sets it as it moves" {
  tab = open_phone()
  tap_far_left(tab, "Middle height")
  expect readings(tab) == "70° 40 cm 0° 60 cm 50° 120 cm"
  tab.finger_down("Middle height", 8.0, 15.0)
  tab.finger_move("Middle height", tab.bounding_box("Middle height").width + 20.0, 15.0)
  expect readings(tab) == "70° 40 cm 170° 60 cm 50° 120 cm"
  tab.finger_up()
  tab.reload()
  expect tab.value("Middle height") == "170"

  tab.tap("Release the bells")
  tap_far_left(tab, "Middle height")
  expect status(tab).starts_with("Last peal: Caught") and tab.value("Middle height") == "0"
}

// All that a scroll has to leave alone.
fn standing(tab: BrowserTab) -> (Text, Text, Text?, List<Text>) {
  (knobs(tab), status(tab), saved(tab), tab.texts(css(".notebook [aria-selected=true]")))
}

fn between(low: F64, high: F64) -> F64 { low + (high - low) * F64(Random.below(1001)) / 1000.0 }

// A swipe sets off any way at all, and then turns any other.
test "wherever a swipe begins and whichever way it goes, if it scrolls then it does nothing else" {
  set_time_limit(120s)
  (tab, is_ringing) = (open_phone(), each(false, true))
  others = [
    "Tenor 0.1 s later",
    css(".timeline"),
    css(".notebook [role=tabpanel]"),
    css(".release"),
  ]
  var scrolls = 0
  for target in (sliders + others).flat_map(it => [it, it, it]) {
    if (status(tab) == "Listen…") != is_ringing { tab.press("r") }
    scroll_to(tab, target, 400.0)
    (top, before, box) = (scrolled(tab), standing(tab), tab.bounding_box(target))
    (x, y) = (between(0.1, 0.9) * box.width, between(0.1, 0.9) * box.height)
    (turn, next_turn) = (between(0.0, 6.3), between(0.0, 6.3))
    (far_x, far_y) = (x + 60.0 * turn.cos(), y + 60.0 * turn.sin())
    tab.finger_down(target, x, y)
    tab.finger_move(target, far_x, far_y)
    has_scrolled = scrolled(tab) != top
    tab.finger_move(target, far_x + 60.0 * next_turn.cos(), far_y + 60.0 * next_turn.sin())
    tab.finger_up()
    if has_scrolled or scrolled(tab) != top {
      expect standing(tab) == before
      scrolls += 1
    }
  }

  expect scrolls >= 10
}
