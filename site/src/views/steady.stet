// Keeps the release button and Finish in one place in the window, whatever a peal does to the page.
import browser
import page { Rect }
import ../state/pealing

// How far down the page the window's bottom edge is. It's none if the page isn't scrolled, or if
// the buttons have gone off the top.
var floor: F64? = none

// The pixels left empty below a letter that's shorter than the one whose peal it ended.
pub var letter_gap = 0.0

fn buttons() -> Rect { page.rect(".finish") else panic("Finish is always shown") }

fn window_bottom() -> F64 { window.scroll_y + F64(window.inner_height) }

task follow_the_window {
  loop {
    await Window.wait_for(["scroll", "resize"])
    is_needed = window.scroll_y > 0.0 and buttons().y + buttons().height > 0.0

    // Some browsers can be pulled past the page's end, which mustn't lengthen it.
    page_end = F64(document.document_element.scroll_height)
    @floor = if is_needed { min(window_bottom(), page_end) } else { none }
  }
}

// Call this just before the letter changes. That ends any peal, and in a narrow window the letter
// is above the buttons. So a shorter one gets a gap below it, and for a longer one the page
// scrolls.
pub action allow_for_next_letter() {
  restart if running

  before = if pealing.is_ringing { buttons() } else { none }
  @letter_gap = 0.0
  place = before else return
  if not -place.height < place.y < F64(window.inner_height) { return }

  await next_draw()
  drop = buttons().y - place.y

  // A browser scrolls by whole pixels, and the gap makes up the rest.
  scroll = max(drop, 0.0).ceil()
  @letter_gap = scroll - drop
  if scroll == 0.0 { return }
  @floor = window_bottom() + scroll
  await next_draw()
  window.scroll_by(0, scroll)
}

// A page that ended above the window's bottom edge would slide down to meet it. This props it up,
// and the spare room goes as the player scrolls back.
pub view Prop() {
  if @floor is some(depth) { <div class="prop" style.height="{depth}px"></div> }
}
