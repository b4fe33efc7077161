// What the picture and the sliders both need to know about a mouse or a finger.
import browser

// A place in the window, in pixels from its top left corner.
pub data WindowPoint { x: F64, y: F64 }

// A browser won't let a touch be canceled while the page is still moving. Such a touch belongs to
// that scroll, so it mustn't hold or set anything.
pub fn is_page_moving(touch: TouchEvent) -> Bool { not touch.cancelable }
