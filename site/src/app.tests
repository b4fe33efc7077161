import test_tabs { css, open_tab, role, wait }
import ./page_helpers { open_window, status }
import ./picture_helpers { belfry }

with test_tabs

test "R releases and catches the bells, even from a slider, and holding it does so once" {
  tab = open_tab("/")
  tab.focus("Tenor height")
  tab.key_down("r")
  tab.key_repeat("r")
  tab.key_up("r")
  wait(1s)
  expect status(tab) == "Listen…"
  tab.press("r")
  expect status(tab).starts_with("Caught after 2 strokes.")
}

test "R does nothing while every bell is down" {
  tab = open_tab("/")
  tab.click("2. Knock, knock")
  tab.type("Treble height", "0")
  tab.press("r")
  expect tab.is_visible("Each stroke will be drawn here as you hear it.")
}

test "the other keys do what the help says" {
  tab = open_tab("/")
  tab.press("h")
  tab.press("m")
  expect tab.is_checked("Hurry") and tab.is_visible("Unmute")
  tab.press("?")
  expect tab.has_text(role(:dialog), "Release or catch the bells")
  expect tab.has_text(role(:dialog), "Finish the peal at once")
  expect tab.has_text(role(:dialog), "Finish, or F, skips to the end of the peal")
  tab.click("Back to the bells")
  expect tab.count(role(:dialog)) == 0
}

test "the page fits a phone, a tablet and a laptop" {
  tab = open_window(each(340, 390, 720, 1100, 1280), 800)
  expect not tab.overflows_horizontally(css("html"))
  expect not tab.overflows_horizontally(css(".tower"))
}

test "on a laptop, the bells and their timeline show together" {
  tab = open_window(1440, 700)
  (picture, timeline) = (tab.bounding_box(belfry), tab.bounding_box(css(".timeline")))
  expect picture.y >= 0.0 and timeline.y + timeline.height <= 700.0
}

test "nothing breaks under random use" {
  set_time_limit(120s)
  open_tab("/").run_random_steps(80)
}
