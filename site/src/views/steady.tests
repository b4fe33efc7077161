// The release button and Finish keep their place in the window, whatever a peal does.
import test_tabs { BoundingBox, BrowserTab, css, open_tab, role, wait }
import ../letters { letter }
import ../page_helpers {
  FakeSpeaker, open_phone, open_window, ring_for, score, scroll_to, set_plan, set_wait, status,
}
import ../rules/helpers { solution }
import ../rules/requests { Request }
import ../sound/speaker { Speaker }

with test_tabs, Speaker = FakeSpeaker {}

fn places(tab: BrowserTab) -> List<BoundingBox> { tab.bounding_boxes(css(".release, .finish")) }

fn scroll_to_the_bottom(tab: BrowserTab) { tab.scroll_by(css(".timeline"), 0.0, 5000.0) }

fn click_in_place(tab: BrowserTab) {
  tab.pointer_down()
  tab.pointer_up()
}

test "Finish stays in one place, however long the sentence beside it is" {
  tab = open_window(each(340, 390, 690, 1440), 1400)
  place = tab.bounding_box("Finish")
  for ending in ["Finish", "Catch the bells"] {
    ring_for(tab, 200ms)
    expect tab.bounding_box("Finish") == place
    tab.click(ending)
    expect tab.bounding_box("Finish") == place
  }

  set_wait(tab, "Tenor", 1)
  expect status(tab).starts_with("Last peal: Caught")
  expect tab.bounding_box("Finish") == place
}

test "at the bottom of an open list, the button stays under the mouse" {
  set_time_limit(120s)
  (width, height) = each((1280, 720), (1366, 768), (1920, 1000))
  tab = open_window(width, height)
  for name in ["Release the bells", "Finish", "List the strokes"] { tab.click(name) }
  if each(false, true) { tab.click("List the pencil marks") }
  scroll_to_the_bottom(tab)
  before = places(tab)
  tab.hover("Release the bells")
  click_in_place(tab)
  wait(1s)
  click_in_place(tab)
  expect places(tab) == before and status(tab).starts_with("Caught after")
  expect tab.value("Treble height") == "70"

  tab.press("r")
  for _ in 0..16 {
    expect places(tab) == before
    wait(1s)
  }

  expect places(tab) == before and tab.count(css(".stroke-list li")) == 15
}

test "on a phone, Finish stays 6 px from the top of the screen" {
  tab = open_phone()
  for _ in 0..2 {
    scroll_to(tab, "Release the bells", 6.0)
    before = places(tab)
    expect before[1].y.is_near(6.0, 1.0)
    for name in ["Release the bells", "Finish"] {
      tab.tap(name)
      expect places(tab) == before
    }

    tab.tap("List the strokes")
  }
}

test "in a narrow window, Finish stays put as a long sentence gives way to a short one" {
  tab = open_window(681, 1000)
  for _ in 0..2 { tab.press("r") }
  scroll_to_the_bottom(tab)
  before = places(tab)
  tab.press("r")
  expect places(tab) == before and status(tab) == "Listen…"
}

// The window is tall enough not to scroll, which could hide a move. The last request brings the
// finale.
test "on a phone, Finish stays in one place as each letter above it turns to thanks" {
  set_time_limit(120s)
  tab = open_tab("/")
  (width, reads_hints) = each((390, false), (340, true))
  tab.resize(width, 2200)
  for request in Request.all {
    set_plan(tab, solution(request))
    if reads_hints { tab.click("A hint") }
    place = tab.bounding_box("Finish")
    tab.click("Release the bells")
    tab.double_click("Finish")
    expect tab.bounding_box("Finish") == place and tab.is_visible(letter(request).thanks)
    expect not tab.is_visible(letter(request).plea) and not tab.is_visible("A hint")
    if request != :back_rounds { tab.click("Next request") }
  }

  expect score(tab) == "12 of 12 done"
}

test "on a phone, the buttons hold still as a letter's own button ends a peal" {
  tab = open_phone()
  ending = each("Back to my own bells", "Next request")
  if ending == "Next request" {
    set_plan(tab, solution(:seven))
    for key in ["r", "f"] { tab.press(key) }
  } else {
    tab.visit("/?bells=60.1-0.1-50.12")
  }

  scroll_to(tab, "Release the bells", 700.0)
  before = places(tab)
  for name in ["Release the bells", ending] { tab.tap(name) }
  expect tab.is_visible("Release the bells")
  expect places(tab) == before
}

test "the gap below a shorter letter lasts until another is opened" {
  tab = open_window(390, 844)
  tab.click("Ring for pleasure")
  alone = places(tab)
  for name in ["10. The Angelus", "Release the bells"] { tab.click(name) }
  before = places(tab)
  tab.double_click("Ring for pleasure")
  expect places(tab) == before
  for name in ["10. The Angelus", "Ring for pleasure"] { tab.click(name) }
  expect places(tab) == alone and alone != before
}

// The room that's left empty below a letter for pleasure, in either layout.
fn gap_below_letter(tab: BrowserTab) -> F64 {
  (sheet, place) = (tab.bounding_box(css(".letter")), tab.bounding_box(css(".post-place")))
  place.y + place.height - sheet.y - sheet.height
}

fn end_a_peal_with_a_shorter_letter(tab: BrowserTab) {
  for name in ["10. The Angelus", "Release the bells", "Ring for pleasure"] { tab.click(name) }
}

test "giving back a link's bells closes the gap, and saving them doesn't" {
  tab = open_window(390, 844)
  tab.visit("/?bells=60.1-0.1-50.12")
  end_a_peal_with_a_shorter_letter(tab)
  gap = gap_below_letter(tab)
  expect gap > 1.0
  (button, left) = each(("Back to my own bells", 0.0), ("Save them in place of mine", gap))
  tab.click(button)
  expect gap_below_letter(tab) == left
}

// This fails if app.css and steady.css come to disagree about the width.
test "the gap shows just at the widths where the letter is above the buttons" {
  tab = open_window(390, 844)
  end_a_peal_with_a_shorter_letter(tab)
  for (width, is_above) in [(1080, true), (1081, false)] {
    tab.resize(width, 844)
    expect (tab.bounding_box(css(".post")).x == tab.bounding_box(css(".tower")).x) == is_above
    expect (gap_below_letter(tab) > 0.0) == is_above
  }
}

test "the buttons hold still when an arrow key opens the letter that ends a peal" {
  tab = open_window(390, 844)
  for name in ["9. Wedding rounds", "Release the bells"] { tab.click(name) }
  tab.focus("9. Wedding rounds")
  scroll_to(tab, css(".release"), each(100.0, 700.0))
  before = places(tab)
  tab.press(each("left", "right", "end"))
  expect places(tab) == before and tab.is_visible("Release the bells")
}

type Ending = rung_out | finished | caught | changed | other_request

// None of these moves the pointer or the focus, which might scroll the page.
fn end_peal(tab: BrowserTab, ending: Ending) {
  match ending {
    :rung_out => wait(30s)
    :finished => tab.press("f")
    :caught => tab.press("r")
    :changed => tab.fire_event("Tenor 0.1 s later", "click")
    :other_request => {
      is_open = tab.is_visible(css("h3", text: "Ring for pleasure"))
      tab.fire_event(
        role(:tab, if is_open { "10. The Angelus" } else { "Ring for pleasure" }),
        "click",
      )
    }
  }
}

// The buttons go to the window's top, its bottom or anywhere between, as far as the page allows.
fn scroll_anywhere(tab: BrowserTab, height: Int) {
  tops = [-30, 6, Random.below(height), height - 10]
  scroll_to(tab, css(".release"), F64(tops[Random.below(4)]))
}

test "in any window, however it's scrolled and however a peal ends, the buttons hold still" {
  set_time_limit(120s)
  (width, height) = each((340, 700), (390, 844), (681, 1000), (844, 390), (900, 1650), (1280, 720))
  tab = open_window(width, height)
  tab.press("h")

  // The peals are rung with neither list open, one, both, and the other.
  for list in ["strokes", "pencil marks", "strokes", "pencil marks"] {
    for ending in Ending.all {
      scroll_anywhere(tab, height)
      var before = places(tab)
      tab.press("r")
      expect places(tab) == before
      wait(1s)
      expect places(tab) == before
      if Random.below(2) == 0 {
        scroll_anywhere(tab, height)
        before = places(tab)
      }

      expect status(tab) == "Listen…"
      end_peal(tab, ending)
      expect status(tab) != "Listen…"
      expect places(tab) == before
    }

    tab.click("List the {list}")
  }
}
