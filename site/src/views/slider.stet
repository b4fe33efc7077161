// The browser's slider, made safe to scroll from. By itself it takes a new value as soon as a
// finger lands on it, before anyone can tell what that finger will do.
import browser
import ./pointer { WindowPoint, is_page_moving }

// One that has landed may yet tap, slide or scroll.
type Finger = absent | landed(at: WindowPoint) | sliding | scrolling

// The pixels that a finger may stray while it taps. A browser allows more before it scrolls.
const tremor = 4.0

// The first real movement decides, as it does for the browser's own scrolling.
fn Finger.moved_to(self, point: WindowPoint) -> Finger {
  :landed(at) = self else return self
  (across, down) = ((point.x - at.x).abs(), (point.y - at.y).abs())
  if max(across, down) <= tremor { self } else if across >= down { :sliding } else { :scrolling }
}

fn in_window(event: TouchEvent) -> WindowPoint? {
  touch = try event.target_touches.first()
  WindowPoint { x: touch.client_x, y: touch.client_y }
}

pub view Slider(position: Int, on.set: Int, ...input) {
  var finger = Finger.absent

  // The value under the finger where it landed, if that's a new one.
  var touched: Int? = none

  fn offer(offered: Int) {
    match @finger {
      :absent | :sliding => on.set(offered)
      :landed(_) => @touched = offered
      :scrolling => {}
    }
  }

  fn land(event: TouchEvent) {
    at = in_window(event) else return
    @finger = if is_page_moving(event) { :scrolling } else { :landed(at) }
    @touched = none
  }

  fn lift() {
    if @finger is :landed(_) and @touched is some(tapped) { on.set(tapped) }
    @finger = :absent
  }

  fn listen(element: HTMLElement) {
    element.on_touchstart(event => land(event), passive: false)
    element.on_touchmove(event => if in_window(event) is some(to) {
      @finger = @finger.moved_to(to)
    })
  }

  <input
    type="range"
    value={position}
    on.input={offer(value)}
    on.mount={listen(element)}
    on.pointercancel={if @finger != :absent { @finger = :scrolling }}
    on.touchend={lift()}
    on.touchcancel={@finger = :absent}
    ...
  />
}
