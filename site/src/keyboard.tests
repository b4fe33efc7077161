// The page's keys. site/test/keys.mjs presses them in other layouts.
import test_tabs { open_tab, role, wait }
import ./page_helpers { ring_for, status }

with test_tabs

test "R releases and catches the bells, even from a slider, and holding it does so once" {
  tab = open_tab("/")
  tab.focus("Tenor height")
  tab.key_down("r")
  tab.key_repeat("r")
  tab.key_up("r")
  wait(1s)
  expect status(tab) == "Listen…"
  tab.press("r")
  expect status(tab).starts_with("Caught after 2 strokes.")
}

test "R does nothing while every bell is down" {
  tab = open_tab("/")
  tab.click("2. Knock, knock")
  tab.type("Treble height", "0")
  tab.press("r")
  expect tab.is_visible("Each stroke will be drawn here as you hear it.")
}

test "H hurries, M mutes, and ? opens the help, which lists the keys" {
  tab = open_tab("/")
  tab.press("h")
  tab.press("m")
  expect tab.is_checked("Hurry") and tab.is_visible("Unmute")
  tab.press("?")
  expect tab.has_text(role(:dialog), "Release or catch the bells")
  expect tab.has_text(role(:dialog), "Finish the peal at once")
  expect tab.has_text(role(:dialog), "Finish, or F, skips to the end of the peal")
  tab.click("Back to the bells")
  expect tab.count(role(:dialog)) == 0
}

test "R and F do nothing while the help is open, and the peal rings on behind it" {
  tab = open_tab("/")
  ring_for(tab, 1s)
  tab.click("How it works")
  for key in ["r", "f"] {
    tab.press(key)
    expect status(tab) == "Listen…"
  }

  wait(20s)
  expect status(tab) == "That was 15 strokes, which is 8 too many."
    and tab.count(role(:dialog)) == 1
}

// A real pointer moves this test to Chromium, where a disabled button might swallow the keys.
test "the keys still work once Finish has had the focus, and been disabled" {
  tab = open_tab("/")
  ring_for(tab, 1s)
  tab.point_at("Finish", 20.0, 20.0)
  tab.pointer_down()
  expect tab.is_focused("Finish")
  tab.pointer_up()
  expect tab.is_disabled("Finish")
  tab.press("r")
  expect status(tab) == "Listen…"
}
