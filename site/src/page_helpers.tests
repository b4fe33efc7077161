// What the page tests share.
import test_tabs { BrowserTab, css, open_blank_tab, open_tab, role, wait }
import ./letters { letter }
import ./rules/bells { Bell, Plan, Setting }
import ./rules/helpers { solution }
import ./rules/requests { Request }
import ./rules/strokes { Loudness }
import ./sound/speaker { Speaker }

const save_key = "one-pull-per-bell"

// A new game opens at the first request, with these bells.
pub const new_game_plan = Plan(Setting(70, 2), Setting(110, 4), Setting(50, 12))
pub const new_game_readings = "70° 40 cm 110° 60 cm 50° 120 cm"

// The bells that the last tab starts with, and the solution to "Firing the bells".
pub const pleasure_readings = "150° 40 cm 120° 90 cm 90° 120 cm"
pub const firing_readings = "80° 68 cm 40° 50 cm 70° 78 cm"

// Notes when each stroke would have come out of the speaker.
pub data FakeSpeaker { moments: List<F64> = [] }

pub FakeSpeaker is Speaker {
  fn wake(self) {}

  fn strike(edit self, _bell: Bell, _loudness: Loudness, delay: F64) {
    @moments.push(F64(Clock.now().ms()) + delay * 1000.0)
  }

  fn set_muted(self, _is_muted: Bool) {}
}

pub fn open_window(width: Int, height: Int) -> BrowserTab {
  tab = open_tab("/")
  tab.resize(width, height)
  tab.set_frame_rate(5)
  tab
}

pub fn open_phone(width: Int = 390, height: Int = 844) -> BrowserTab {
  tab = open_blank_tab()
  tab.add_touch_screen()
  tab.visit("/")
  tab.resize(width, height)
  tab.set_frame_rate(10)
  tab
}

pub fn open_with_save(text: Str) -> BrowserTab {
  tab = open_blank_tab()
  tab.store(:local, save_key, text)
  tab.visit("/")
  tab
}

// The number between two pieces of an attribute's text.
pub fn number_in(tab: BrowserTab, selector: Str, name: Str, before: Str, after: Str) -> F64 {
  text = tab.attribute(css(selector), name) else panic("{selector} has no {name}")
  (_, some(rest)) = text.cut_text(before) else panic("{text} has no {before}")
  rest.cut_text(after).0.trim().to_float() else panic("{text} has no number")
}

// The degrees through which a bell is drawn as raised.
pub fn drawn_angle(tab: BrowserTab, bell: Str) -> F64 {
  0.0 - number_in(tab, ".bell-{bell} .turning", "style", "rotate:", "deg")
}

pub fn set_bell(tab: BrowserTab, bell: Str, height: Int, notch: Int) {
  tab.type("{bell} height", "{height}")
  tab.type("{bell} clapper", "{notch}")
}

// Each bell's height and clapper, as the sliders' labels give them.
pub fn readings(tab: BrowserTab) -> Text { tab.texts(css(".sliders label b")).join(" ") }

pub fn waits(tab: BrowserTab) -> List<Text> { tab.texts(css(".wait b")) }

pub fn set_wait(tab: BrowserTab, bell: Str, tenths: Int) { tab.type("{bell} wait", "{tenths}") }

pub fn set_plan(tab: BrowserTab, plan: Plan) {
  for bell in Bell.all {
    set_bell(tab, bell.title, plan.of(bell).height, plan.of(bell).notch)
    if tab.is_enabled("{bell.title} wait") { set_wait(tab, bell.title, plan.wait(bell)) }
  }
}

pub fn open_letter(tab: BrowserTab, request: Request) {
  tab.click("{Int(request) + 1}. {letter(request).title}")
}

// Opens a request's letter, and sets bells that will meet it.
pub fn set_solution(tab: BrowserTab, request: Request) {
  open_letter(tab, request)
  set_plan(tab, solution(request))
}

pub fn open_lists(tab: BrowserTab) {
  for label in ["List the strokes", "List the pencil marks"] { tab.click(label) }
}

// Opens the last tab, with each bell at a height and a notch, and with both lists showing.
pub fn open_for_pleasure(treble: (Int, Int), middle: (Int, Int), tenor: (Int, Int)) -> BrowserTab {
  tab = open_tab("/")
  tab.click("Ring for pleasure")
  for (bell, (height, notch)) in [("Treble", treble), ("Middle", middle), ("Tenor", tenor)] {
    set_bell(tab, bell, height, notch)
  }

  open_lists(tab)
  tab
}

pub fn ring_for(tab: BrowserTab, time: Duration) {
  tab.set_frame_rate(10)
  tab.click("Release the bells")
  wait(time)
}

pub fn ring_to_the_end(tab: BrowserTab) {
  tab.set_frame_rate(5)
  tab.click("Release the bells")
  wait(28s)
}

pub fn status(tab: BrowserTab) -> Text { tab.texts(css(".release-bar [role=status]")).join("") }

pub fn score(tab: BrowserTab) -> Text { tab.texts(css(".score")).join("") }

// Turns the notebook to a bell, and reads its counts.
pub fn counts(tab: BrowserTab, bell: Str) -> List<Text> {
  tab.click(role(:tab, bell))
  tab.texts(css(".count"))
}

// How many pixels down the page has been scrolled.
pub fn scrolled(tab: BrowserTab) -> F64 { 0.0 - tab.bounding_box(css("main")).y }

// Scrolls until the target is `top` pixels from the top of the window, or the page ends.
pub fn scroll_to(tab: BrowserTab, target: Str, top: F64) {
  tab.hover(target)
  tab.scroll_by(target, 0.0, tab.bounding_box(target).y - top)
}

pub fn saved(tab: BrowserTab) -> Text? { tab.stored(:local, save_key) }
