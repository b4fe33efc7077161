// Keeps the release button and Finish in one place in the window, whatever a peal does to the page.
import browser
import page { Rect }

// How far down the page the window's bottom edge is. It's none if the page isn't scrolled, or if the
// buttons have gone off the top.
var floor: F64? = none

fn buttons() -> Rect { page.rect(".finish") else panic("Finish is always shown") }

fn window_bottom() -> F64 { window.scroll_y + F64(window.inner_height) }

task follow_the_window {
  loop {
    await Window.wait_for(["scroll", "resize"])
    is_needed = window.scroll_y > 0.0 and buttons().y + buttons().height > 0.0

    // Some browsers can be pulled past the page's end, which mustn't lengthen it.
    page_end = F64(document.document_element.scroll_height)
    @floor = if is_needed { min(window_bottom(), page_end) } else { none }
  }
}

// A page that ended above the window's bottom edge would slide down to meet it. This props it up,
// and the spare room goes as the player scrolls back.
pub view Prop() {
  if @floor is some(depth) { <div class="prop" style.height="{depth}px"></div> }
}
