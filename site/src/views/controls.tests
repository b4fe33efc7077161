import test_tabs { css, open_tab, wait }
import ../page_helpers {
  FakeSpeaker, new_game_readings, open_phone, readings, ring_for, ring_to_the_end, set_bell, status,
  waits,
}
import ../sound/speaker { Speaker }

with test_tabs, Speaker = FakeSpeaker {}

test "the sliders set their own bell, and the next peal follows them" {
  tab = open_tab("/")
  expect readings(tab) == new_game_readings
  set_bell(tab, "Treble", 170, 1)
  set_bell(tab, "Middle", 90, 6)
  expect readings(tab) == "170° 36 cm 90° 70 cm 50° 120 cm"
  expect tab.attribute(css(".bell-middle .ball"), "cy") == "14"
  ring_to_the_end(tab)
  expect tab.texts(css(".tallies li")) == ["Treble 16", "Middle 0", "Tenor 7"]
}

test "no bell goes below 90 degrees while the baby sleeps" {
  tab = open_tab("/")
  tab.click("4. The baby's asleep")
  tab.type("Tenor height", "120")
  tab.press_in("Tenor height", "home")
  expect readings(tab) == "90° 48 cm 90° 90 cm 90° 66 cm"
  tab.click("2. Knock, knock")
  expect tab.value("Tenor height") == "0"
}

test "there's nothing to release while every bell is down" {
  tab = open_tab("/")
  for bell in ["Treble", "Middle", "Tenor"] { tab.type("{bell} height", "0") }
  expect tab.is_disabled("Release the bells") and tab.is_visible("Raise at least one bell.")
  tab.type("Middle height", "10")
  expect tab.is_enabled("Release the bells") and not tab.is_visible("Raise at least one bell.")
}

test "a double click releases the bells, and doesn't catch them again" {
  tab = open_tab("/")
  tab.double_click(css(".release"))
  wait(1s)
  expect tab.is_visible("Catch the bells") and Speaker.strike.calls.size == 2
}

test "a double click catches the bells, and doesn't release them again" {
  tab = open_tab("/")
  tab.click("Release the bells")
  wait(3s)
  tab.double_click(css(".release"))
  wait(1s)
  expect tab.is_visible("Release the bells") and tab.count(css(".stroke")) == 6
}

test "whatever the bells are doing, a double click does just what a single one would" {
  set_time_limit(120s)
  (once, twice) = (open_tab("/"), open_tab("/", browser: "other"))
  (earlier_clicks, pause) = (each(0..=2), each(1s, 3s, 20s))
  for tab in [once, twice] { tab.set_frame_rate(5) }
  for _ in 0..earlier_clicks {
    for tab in [once, twice] { tab.click(css(".release")) }
    wait(pause)
  }

  once.click(css(".release"))
  twice.double_click(css(".release"))
  wait(20s)
  expect twice.texts(css(".tower")) == once.texts(css(".tower"))
}

test "on a phone, the release button, Finish and Hurry are in view, in one row" {
  width = each(340, 375, 390)
  tab = open_phone(width: width)
  [release, finish, hurry] = [".release", ".finish", ".hurry"].map(it => tab.bounding_box(css(it)))
    else panic("there are three")
  expect finish.width >= 44.0 and finish.height >= 44.0
  expect 0.0 <= release.x and release.x + release.width < finish.x
  expect finish.x + finish.width < hurry.x and hurry.x + hurry.width <= F64(width)
  expect release.y == finish.y <= hurry.y and hurry.y + hurry.height <= finish.y + 44.0 <= 844.0
  for part in ["html", ".release"] { expect not tab.overflows_horizontally(css(part)) }

  ring_for(tab, 1s)
  tab.tap("Finish")
  expect status(tab) == "That was 15 strokes, which is 8 too many."
}

test "a keyboard can find out what Hurry does, as a pointer can" {
  tab = open_tab("/")
  tab.press_in("Release the bells", "tab")
  wait(1s)
  expect tab.is_focused("Hurry") and tab.is_visible("The same strokes, three times as fast")
}

test "the buttons beside a wait reach every tenth, and stop at the ends" {
  tab = open_tab("/")
  expect tab.is_disabled("Middle 0.1 s sooner")
  for tenths in 1..=60 {
    tab.click("Middle 0.1 s later")
    expect tab.value("Middle wait") == "{tenths}"
  }

  expect tab.is_disabled("Middle 0.1 s later")
  tab.double_click("Middle 0.1 s sooner")
  expect waits(tab) == ["0 s", "5.8 s", "0 s"]
}

test "on a phone, either way up, the buttons beside a wait are large enough for a finger" {
  (width, height) = each((340, 700), (844, 390))
  tab = open_phone(width: width, height: height)
  for name in ["Tenor 0.1 s sooner", "Tenor 0.1 s later"] {
    expect tab.bounding_box(name).width >= 44.0 and tab.bounding_box(name).height >= 44.0
  }

  tab.tap("Tenor 0.1 s later")
  expect waits(tab) == ["0 s", "0 s", "0.1 s"] and not tab.overflows_horizontally(css(".tower"))
}
