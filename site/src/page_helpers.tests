// Ways to read the page back, for the page tests.
import test_tabs { BrowserTab, css }

// The number between two pieces of an attribute's text.
pub fn number_in(tab: BrowserTab, selector: Str, name: Str, before: Str, after: Str) -> F64 {
  text = tab.attribute(css(selector), name) else panic("{selector} has no {name}")
  (_, some(rest)) = text.cut_text(before) else panic("{text} has no {before}")
  rest.cut_text(after).0.trim().to_float() else panic("{text} has no number")
}

// The degrees through which a bell is drawn as raised.
pub fn drawn_angle(tab: BrowserTab, bell: Str) -> F64 {
  0.0 - number_in(tab, ".bell-{bell} .turning", "style", "rotate:", "deg")
}
