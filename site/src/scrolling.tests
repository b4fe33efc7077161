// A gesture scrolls the page or sets a bell, and never both.
import test_tabs { BrowserTab, css, wait }
import ./page_helpers {
  FakeSpeaker, firing_readings, new_game_plan, new_game_readings, open_phone, open_window, readings,
  saved, scroll_to, scrolled, set_plan, set_solution, status, waits,
}
import ./picture_helpers {
  belfry, high_wall, low_wall, move_finger, moved, point_at, put_finger, take_hold_of, tenor_ball,
  tenor_body, tenor_rope, treble_rope,
}
import ./rules/bells { Bell }
import ./sound/speaker { Speaker }
import ./views/grips { grip_at }
import ./views/layout { PicturePoint }

with test_tabs, Speaker = FakeSpeaker {}

const sliders: List<Text> =
  Bell.all.flat_map(bell => ["height", "clapper", "wait"].map(name => "{bell.title} {name}"))

// Where each slider's knob is.
fn knobs(tab: BrowserTab) -> Text { sliders.map(name => tab.value(name)).join(" ") }

fn expect_firing_bells(tab: BrowserTab) {
  expect readings(tab) == firing_readings and waits(tab) == ["0 s", "2.7 s", "2.3 s"]
  expect knobs(tab) == "80 9 0 40 2 27 70 5 23"
}

// On a busy machine, Chromium's scroll may fall short by several of a finger's moves, for good. One
// `finger_move` makes just eight, however far it goes, so a swipe goes this many pixels at a time.
const stage_length = 20.0

// Slides a finger straight down from where it is in the window, or up if `down` is negative.
fn slide(tab: BrowserTab, x: F64, y: F64, down: F64) {
  var gone = 0.0
  while gone < down.abs() {
    gone = min(gone + stage_length, down.abs())
    page = tab.bounding_box(css("main"))
    tab.finger_move(css("main"), x - page.x, y + down.sign() * gone - page.y)
  }
}

fn swipe_from_middle(tab: BrowserTab, slider: Str, down: F64) {
  box = tab.bounding_box(slider)
  tab.finger_down(slider, box.width / 2.0, box.height / 2.0)
  slide(tab, box.x + box.width / 2.0, box.y + box.height / 2.0, down)
  tab.finger_up()
}

test "a swipe up from any slider scrolls, and leaves a solution as it was" {
  set_time_limit(120s)
  tab = open_phone()
  set_solution(tab, :firing)
  tab.click("Release the bells")
  tab.click("Finish")
  for slider in sliders {
    scroll_to(tab, slider, 780.0)
    before = scrolled(tab)
    swipe_from_middle(tab, slider, -200.0)
    expect scrolled(tab) > before + 150.0 and status(tab) == "Just what was asked for!"
    expect_firing_bells(tab)
  }

  tab.reload()
  tab.click("11. Firing the bells (done)")
  expect_firing_bells(tab)
}

test "a swipe down from a slider scrolls, and the peal rings on" {
  tab = open_phone()
  set_solution(tab, :firing)
  scroll_to(tab, "Middle height", 600.0)
  tab.tap("Release the bells")
  wait(1s)
  before = scrolled(tab)
  swipe_from_middle(tab, "Middle height", 150.0)
  expect scrolled(tab) < before - 100.0 and status(tab) == "Listen…"
  wait(15s)
  expect status(tab) == "Just what was asked for!" and tab.count(css(".stroke")) == 6
  expect_firing_bells(tab)
}

fn tap_far_left(tab: BrowserTab, slider: Str) {
  tab.finger_down(slider, 2.0, 15.0)
  tab.finger_up()
}

test "a tap sets a slider and catches the bells, and a sideways drag sets it as it moves" {
  tab = open_phone()
  tap_far_left(tab, "Middle height")
  expect readings(tab) == "70° 40 cm 0° 60 cm 50° 120 cm"
  tab.finger_down("Middle height", 8.0, 15.0)
  tab.finger_move("Middle height", tab.bounding_box("Middle height").width + 20.0, 15.0)
  expect readings(tab) == "70° 40 cm 170° 60 cm 50° 120 cm"
  tab.finger_up()
  tab.reload()
  expect tab.value("Middle height") == "170"

  tab.tap("Release the bells")
  tap_far_left(tab, "Middle height")
  expect status(tab).starts_with("Last peal: Caught") and tab.value("Middle height") == "0"
}

test "a slanting swipe goes by the way that it sets off, however it turns afterward" {
  tab = open_phone()
  (across, up, slides) = each((40.0, 36.0, true), (36.0, 40.0, false))
  scroll_to(tab, "Middle height", 600.0)
  before = scrolled(tab)
  tab.finger_down("Middle height", 40.0, 15.0)
  tab.finger_move("Middle height", 40.0 + across, 15.0 - up)
  tab.finger_move("Middle height", 200.0, if slides { -200.0 } else { 15.0 })
  tab.finger_up()
  expect tab.value("Middle height") == if slides { "170" } else { "110" }
  expect (scrolled(tab) == before) == slides
}

test "an interrupted touch sets nothing, and the keyboard and the mouse work after any touch" {
  tab = open_phone()
  scroll_to(tab, "Middle height", 600.0)
  if each(true, false) {
    swipe_from_middle(tab, "Middle height", -100.0)
  } else {
    tab.finger_down("Middle height", 2.0, 15.0)
    tab.cancel_touch()
  }

  tab.press_in("Middle height", "right")
  expect readings(tab) == "70° 40 cm 120° 60 cm 50° 120 cm"
  tab.point_at("Middle height", 2.0, 15.0)
  tab.pointer_down()
  expect readings(tab) == "70° 40 cm 0° 60 cm 50° 120 cm"
}

// The pixels that one of the picture's units takes up.
fn zoom(tab: BrowserTab) -> F64 { tab.bounding_box(belfry).width / 960.0 }

// The distance is in pixels. The finger stays down.
fn slide_on_picture(tab: BrowserTab, from: PicturePoint, down: F64) {
  box = tab.bounding_box(belfry)
  put_finger(tab, from)
  slide(tab, box.x + from.x * zoom(tab), box.y + from.y * zoom(tab), down)
}

fn swipe_picture(tab: BrowserTab, from: PicturePoint, down: F64) {
  slide_on_picture(tab, from, down)
  tab.finger_up()
}

test "a swipe from the belfry's wall scrolls, with the phone either way up" {
  // Sideways, the picture fills the screen, so there's only room to swipe up from lower on the
  // wall.
  (width, height, wall) = each((390, 844, high_wall), (844, 390, low_wall))
  tab = open_phone(width: width, height: height)
  scroll_to(tab, belfry, F64(height - 340))
  before = scrolled(tab)
  swipe_picture(tab, wall, -200.0)
  expect scrolled(tab) > before + 150.0 and readings(tab) == new_game_readings
}

test "a finger pulls a rope without scrolling" {
  tab = open_phone()
  scroll_to(tab, belfry, 200.0)
  before = scrolled(tab)
  swipe_picture(tab, treble_rope, 100.0)
  expect scrolled(tab) == before > 0.0 and readings(tab) == "170° 40 cm 110° 60 cm 50° 120 cm"
}

test "during a peal, a swipe from a rope scrolls, and the peal rings on" {
  tab = open_phone()
  tab.tap("Release the bells")
  wait(1s)
  swipe_picture(tab, tenor_rope, -200.0)
  expect scrolled(tab) > 150.0 and status(tab) == "Listen…"
  wait(20s)
  expect status(tab) == "That was 15 strokes, which is 8 too many."
  expect readings(tab) == new_game_readings
}

// All that a scroll has to leave alone.
fn standing(tab: BrowserTab) -> (Text, Text, Text?, List<Text>) {
  (knobs(tab), status(tab), saved(tab), tab.texts(css(".notebook [aria-selected=true]")))
}

fn between(low: F64, high: F64) -> F64 { low + (high - low) * F64(Random.below(1001)) / 1000.0 }

// A swipe sets off any way at all, and then turns any other.
test "wherever a swipe begins and whichever way it goes, if it scrolls then it does nothing else" {
  set_time_limit(120s)
  (tab, is_ringing) = (open_phone(), each(false, true))
  others = [
    "Tenor 0.1 s later",
    css(".timeline"),
    css(".notebook [role=tabpanel]"),
    css(".release"),
  ]
  var scrolls = 0
  for target in sliders + others + sliders {
    if (status(tab) == "Listen…") != is_ringing { tab.press("r") }
    scroll_to(tab, target, 400.0)
    (top, before, box) = (scrolled(tab), standing(tab), tab.bounding_box(target))
    (x, y) = (between(0.1, 0.9) * box.width, between(0.1, 0.9) * box.height)
    tab.finger_down(target, x, y)
    var has_scrolled = false
    for _ in 0..2 {
      across = (x + between(-80.0, 80.0)).clamp(1.0 - box.x, 389.0 - box.x)
      tab.finger_move(target, across, y + between(-80.0, 80.0))
      if scrolled(tab) != top { has_scrolled = true }
    }

    tab.finger_up()
    if has_scrolled {
      expect standing(tab) == before
      scrolls += 1
    }
  }

  expect scrolls >= 6
}

test "a swipe from anywhere in the picture scrolls, unless there's something there to hold" {
  set_time_limit(120s)
  (tab, is_ringing) = (open_phone(), each(false, true))
  anywhere =
    List.filled_by(12, _ => PicturePoint { x: between(10.0, 950.0), y: between(10.0, 374.0) })
  for spot in anywhere + [treble_rope, tenor_body, tenor_ball] {
    if is_ringing and status(tab) != "Listen…" { tab.press("r") }
    scroll_to(tab, belfry, 250.0)
    (top, before) = (scrolled(tab), standing(tab))
    swipe_picture(tab, spot, if Random.below(2) == 0 { -60.0 } else { 60.0 })
    if is_ringing or grip_at(new_game_plan, spot) is none {
      expect scrolled(tab) != top and standing(tab) == before
    } else {
      expect scrolled(tab) == top
      set_plan(tab, new_game_plan)
    }
  }
}

test "while one finger holds a rope, neither it nor another scrolls, whichever landed first" {
  tab = open_phone()
  fingers = [(1, treble_rope), (2, high_wall)]
  for (finger, spot) in each(fingers, [fingers[1], fingers[0]]) {
    put_finger(tab, spot, finger: finger)
  }

  move_finger(tab, moved(high_wall, down: -220.0), finger: 2)
  move_finger(tab, moved(treble_rope, down: -28.0), finger: 1)
  expect scrolled(tab) == 0.0 and readings(tab) == "30° 40 cm 110° 60 cm 50° 120 cm"
}

test "a finger that lands while another is scrolling sets nothing" {
  tab = open_phone()
  slide_on_picture(tab, low_wall, -230.0)
  before = standing(tab)
  if each(true, false) {
    put_finger(tab, tenor_rope, finger: 2)
    move_finger(tab, moved(tenor_rope, down: 60.0), finger: 2)
  } else {
    tab.finger_down("Treble height", 2.0, 15.0, finger: 2)
  }

  for finger in [2, 1] { tab.finger_up(finger: finger) }
  expect scrolled(tab) > 150.0 and standing(tab) == before
}

test "turning the wheel while the mouse holds a rope, a bell or a ball doesn't drag it" {
  tab = open_window(1280, 600)
  held = each(treble_rope, tenor_body, tenor_ball)
  take_hold_of(tab, held)
  tab.scroll_by(belfry, 0.0, 40.0)

  // The pointer is where it was in the window, give or take a tremble.
  point_at(tab, moved(held, right: 1.0, down: 40.0 / zoom(tab)))
  tab.pointer_up()
  expect scrolled(tab) == 40.0 and readings(tab) == new_game_readings
}
