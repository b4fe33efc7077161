import test_tabs { css, open_tab }
import ./page_helpers { new_game_readings, open_window, readings, ring_for, score, status, waits }
import ./picture_helpers { belfry }

with test_tabs

test "the first request goes as README.md says" {
  tab = open_tab("/")
  expect readings(tab) == new_game_readings and waits(tab) == ["0 s", "0 s", "0 s"]
  ring_for(tab, 16s)
  expect status(tab) == "That was 15 strokes, which is 8 too many."
  expect tab.texts(css(".tallies li")) == ["Treble 4", "Middle 4", "Tenor 7"]
  for bell in ["Treble", "Middle"] { tab.type("{bell} height", "0") }
  ring_for(tab, 16s)
  expect status(tab) == "Just what was asked for!" and score(tab) == "1 of 12 done"
  expect tab.is_visible("Next request")
}

test "the page fits a phone, a tablet and a laptop" {
  tab = open_window(each(340, 390, 720, 1100, 1280), 800)
  expect not tab.overflows_horizontally(css("html"))
  expect not tab.overflows_horizontally(css(".tower"))
}

test "on a laptop, the bells and their timeline show together" {
  tab = open_window(1440, 700)
  (picture, timeline) = (tab.bounding_box(belfry), tab.bounding_box(css(".timeline")))
  expect picture.y >= 0.0 and timeline.y + timeline.height <= 700.0
}

test "nothing breaks under random use" {
  set_time_limit(120s)
  open_tab("/").run_random_steps(80)
}
