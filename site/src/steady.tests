// The release button and Finish keep their place in the window, whatever a peal does.
import test_tabs { BoundingBox, BrowserTab, css, open_tab, wait }
import ./page_helpers { FakeSpeaker, open_phone, scroll_to, scrolled, status }
import ./sound/speaker { Speaker }

with test_tabs, Speaker = FakeSpeaker {}

fn places(tab: BrowserTab) -> List<BoundingBox> { tab.bounding_boxes(css(".release, .finish")) }

fn open_window(width: Int, height: Int) -> BrowserTab {
  tab = open_tab("/")
  tab.resize(width, height)
  tab.set_frame_rate(5)
  tab
}

fn scroll_to_the_bottom(tab: BrowserTab) { tab.scroll_by(css(".timeline"), 0.0, 5000.0) }

fn click_in_place(tab: BrowserTab) {
  tab.pointer_down()
  tab.pointer_up()
}

test "at the bottom of an open list, the button stays under the mouse" {
  set_time_limit(120s)
  (width, height) = each((1280, 720), (1366, 768), (1920, 1000))
  tab = open_window(width, height)
  for name in ["Release the bells", "Finish", "List the strokes"] { tab.click(name) }
  if each(false, true) { tab.click("List the pencil marks") }
  scroll_to_the_bottom(tab)
  before = places(tab)
  tab.hover("Release the bells")
  click_in_place(tab)
  wait(1s)
  click_in_place(tab)
  expect places(tab) == before and status(tab).starts_with("Caught after")
  expect tab.value("Treble height") == "70"

  tab.press("r")
  for _ in 0..16 {
    expect places(tab) == before
    wait(1s)
  }

  expect places(tab) == before and tab.count(css(".stroke-list li")) == 15
}

test "on a phone, Finish stays 6 px from the top of the screen" {
  tab = open_phone()
  for _ in 0..2 {
    scroll_to(tab, "Release the bells", 6.0)
    before = places(tab)
    expect before[1].y.is_near(6.0, 1.0)
    for name in ["Release the bells", "Finish"] {
      tab.tap(name)
      expect places(tab) == before
    }

    tab.tap("List the strokes")
  }
}

test "in a narrow window, Finish stays put as a long sentence gives way to a short one" {
  tab = open_window(681, 1000)
  for _ in 0..2 { tab.press("r") }
  scroll_to_the_bottom(tab)
  before = places(tab)
  tab.press("r")
  expect places(tab) == before and status(tab) == "Listen…"
}
