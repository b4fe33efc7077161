// Keeps the release button and Finish in one place in the window, whatever a peal does to the page.
// It watches the page by itself, so no other code has to call it.
import browser
import page { Rect }
import ../state/desk
import ../state/link_bells
import ../state/pealing

// The page is kept at least this tall, or else it would slide down to fill the window as a list or
// a sentence got shorter. It's none if the page isn't scrolled, or the buttons are off the top.
var least_page_height: F64? = none

// The pixels left empty below a letter that's shorter than the one whose peal it ended.
var letter_gap = 0.0

// Whether a peal was ringing when the page was last drawn.
var was_ringing = false

fn buttons() -> Rect { page.rect(".finish") else panic("Finish is always shown") }

fn are_in_view(place: Rect) -> Bool { -place.height < place.y < F64(window.inner_height) }

fn window_bottom() -> F64 { window.scroll_y + F64(window.inner_height) }

// The spare room goes as the player scrolls back up.
task keep_the_page_as_tall_as_its_scroll {
  loop {
    await Window.wait_for(["scroll", "resize"])
    is_needed = window.scroll_y > 0.0 and buttons().y + buttons().height > 0.0

    // Some browsers can be pulled past the page's end, which mustn't lengthen it.
    page_end = F64(document.document_element.scroll_height)
    @least_page_height = if is_needed { min(window_bottom(), page_end) } else { none }
  }
}

task note_whether_ringing {
  restart on pealing.is_ringing

  await next_draw()
  @was_ringing = pealing.is_ringing
}

// These two changes put another letter up, and end any peal. A file's task restarts before the page
// is drawn again, so this begins by seeing the buttons where the old letter had them.
task hold_still_for_a_new_letter {
  restart on desk.request, link_bells.is_given_back

  @letter_gap = 0.0
  if not @was_ringing { return }
  before = buttons()
  if not are_in_view(before) { return }
  await next_draw()
  await take_back(buttons().y - before.y)
}

// Puts back buttons that have dropped by this many pixels, or risen if it's negative. A longer
// letter needs a scroll, and a shorter one a gap.
fn take_back(drop: F64) {
  // A browser scrolls by whole pixels, and the gap makes up the rest.
  scroll = max(drop, 0.0).ceil()
  @letter_gap = scroll - drop
  if scroll > 0.0 { await scroll_down(scroll) }
}

// The page may be too short to scroll that far, so it's lengthened first.
fn scroll_down(pixels: F64) {
  @least_page_height = window_bottom() + pixels
  await next_draw()
  window.scroll_by(0, pixels)
}

// This goes just below the letter.
pub view LetterGap() {
  <div class="letter-gap" style.height="{@letter_gap}px"></div>
}

// An unseen strip from the top of the page, which leaves spare room at its foot if it gets shorter.
pub view SpareRoom() {
  if @least_page_height is some(height) { <div class="spare-room" style.height="{height}px"></div> }
}
