// What the page tests share.
import test_tabs { BrowserTab, css, open_blank_tab, role, wait }
import ./rules/bells { Bell, Plan }
import ./rules/strokes { Loudness }
import ./sound/speaker { Speaker }

// Notes when each stroke would have come out of the speaker.
pub data FakeSpeaker { moments: List<F64> = [] }

pub FakeSpeaker is Speaker {
  fn wake(self) {}

  fn strike(edit self, _bell: Bell, _loudness: Loudness, delay: F64) {
    @moments.push(F64(Clock.now().ms()) + delay * 1000.0)
  }

  fn set_muted(self, _is_muted: Bool) {}
}

// The number between two pieces of an attribute's text.
pub fn number_in(tab: BrowserTab, selector: Str, name: Str, before: Str, after: Str) -> F64 {
  text = tab.attribute(css(selector), name) else panic("{selector} has no {name}")
  (_, some(rest)) = text.cut_text(before) else panic("{text} has no {before}")
  rest.cut_text(after).0.trim().to_float() else panic("{text} has no number")
}

// The degrees through which a bell is drawn as raised.
pub fn drawn_angle(tab: BrowserTab, bell: Str) -> F64 {
  0.0 - number_in(tab, ".bell-{bell} .turning", "style", "rotate:", "deg")
}

pub fn set_bell(tab: BrowserTab, bell: Str, height: Int, notch: Int) {
  tab.type("{bell} height", "{height}")
  tab.type("{bell} clapper", "{notch}")
}

// Each bell's height and clapper, as the sliders' labels give them.
pub fn readings(tab: BrowserTab) -> Text { tab.texts(css(".sliders label b")).join(" ") }

pub fn waits(tab: BrowserTab) -> List<Text> { tab.texts(css(".wait b")) }

pub fn set_wait(tab: BrowserTab, bell: Str, tenths: Int) { tab.type("{bell} wait", "{tenths}") }

pub fn ring_to_the_end(tab: BrowserTab) {
  tab.set_frame_rate(5)
  tab.click("Release the bells")
  wait(28s)
}

pub fn set_plan(tab: BrowserTab, plan: Plan) {
  for bell in Bell.all {
    set_bell(tab, bell.title, plan.of(bell).height, plan.of(bell).notch)
    if tab.is_enabled("{bell.title} wait") { set_wait(tab, bell.title, plan.wait(bell)) }
  }
}

pub fn status(tab: BrowserTab) -> Text { tab.texts(css(".release-bar [role=status]")).join("") }

pub fn score(tab: BrowserTab) -> Text { tab.texts(css(".score")).join("") }

// Turns the notebook to a bell, and reads its counts.
pub fn counts(tab: BrowserTab, bell: Str) -> List<Text> {
  tab.click(role(:tab, bell))
  tab.texts(css(".count"))
}

pub fn open_phone() -> BrowserTab {
  tab = open_blank_tab()
  tab.add_touch_screen()
  tab.visit("/")
  tab.resize(390, 844)
  tab.set_frame_rate(10)
  tab
}

// How many pixels down the page has been scrolled.
pub fn scrolled(tab: BrowserTab) -> F64 { 0.0 - tab.bounding_box(css("main")).y }

// Scrolls until the target is `top` pixels from the top of the window, or the page ends.
pub fn scroll_to(tab: BrowserTab, target: Str, top: F64) {
  tab.hover(target)
  tab.scroll_by(target, 0.0, tab.bounding_box(target).y - top)
}

pub fn saved(tab: BrowserTab) -> Text? { tab.stored(:local, "one-pull-per-bell") }
