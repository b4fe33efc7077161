import test_tabs { css, open_tab }
import ./page_helpers { open_window }
import ./picture_helpers { belfry }

with test_tabs

test "the page fits a phone, a tablet and a laptop" {
  tab = open_window(each(340, 390, 720, 1100, 1280), 800)
  expect not tab.overflows_horizontally(css("html"))
  expect not tab.overflows_horizontally(css(".tower"))
}

test "on a laptop, the bells and their timeline show together" {
  tab = open_window(1440, 700)
  (picture, timeline) = (tab.bounding_box(belfry), tab.bounding_box(css(".timeline")))
  expect picture.y >= 0.0 and timeline.y + timeline.height <= 700.0
}

test "nothing breaks under random use" {
  set_time_limit(120s)
  open_tab("/").run_random_steps(80)
}
