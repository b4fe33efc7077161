// Mute and Hurry.
import test_tabs { css, open_tab, wait }
import ../page_helpers { FakeSpeaker }
import ../sound/speaker { Speaker }

with test_tabs, Speaker = FakeSpeaker {}

test "muting before the first release still holds" {
  tab = open_tab("/")
  tab.click("Mute")
  tab.click("Release the bells")
  tab.click("Unmute")
  expect Speaker.set_muted.calls.map(call => call.args.is_muted) == [true, true, false]
}

test "hurrying partway through gives the same strokes sooner" {
  tab = open_tab("/")
  tab.click("Release the bells")
  wait(3s)
  tab.click("Hurry")
  wait(4500ms)
  expect tab.is_visible("Release the bells")
  expect tab.texts(css(".tallies li")) == ["Treble 4", "Middle 4", "Tenor 7"]
}

test "Hurry and Mute outlast a change of request, but not a reload" {
  tab = open_tab("/")
  for name in ["Hurry", "Mute", "2. Knock, knock"] { tab.click(name) }
  expect tab.is_checked("Hurry") and tab.is_visible("Unmute")
  tab.reload()
  expect not tab.is_checked("Hurry") and tab.is_visible("Mute")
}
