import test_tabs { open_tab, wait }
import ../rules/bells { Setting }
import ../rules/motion { swing }
import ../page_helpers { drawn_angle, number_in }

with test_tabs

test "the bells wait at their heights, swing when released, and are raised again at the end" {
  tab = open_tab("/")
  wait(1s)
  expect ["treble", "middle", "tenor"].map(bell => drawn_angle(tab, bell)) == [70.0, 110.0, 50.0]

  tab.click("Release the bells")
  wait(1150ms)
  expect -45.0 < drawn_angle(tab, "tenor") < -41.0

  tab.set_frame_rate(5)
  wait(15s)
  expect tab.is_visible("Release the bells") and drawn_angle(tab, "tenor") == 50.0
}

test "catching the bells puts them back, with their clappers in the middle" {
  tab = open_tab("/")
  tab.click("Release the bells")
  wait(600ms)

  // The picture shows one frame of the swing, from about that long after the release.
  angle = drawn_angle(tab, "tenor")
  lean = 0.0 - number_in(tab, ".bell-tenor .clapper", "transform", "rotate(", ")")
  expect swing(:tenor, Setting { height: 50, notch: 12 })[550..650]
    .any(frame => frame.angle.is_near(angle, 0.001) and F64(frame.lean).is_near(lean * 100.0, 0.1))

  tab.click("Catch the bells")
  wait(1s)
  expect drawn_angle(tab, "tenor") == 50.0
  expect number_in(tab, ".bell-tenor .clapper", "transform", "rotate(", ")") == 0.0
}
