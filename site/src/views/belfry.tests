import test_tabs { BrowserTab, css, open_tab, role, wait }
import ../page_helpers { drawn_angle, new_game_readings, number_in, open_window, readings, waits }
import ../rules/bells { Setting }
import ../rules/motion { swing }

with test_tabs

test "the bells wait at their heights, swing when released, and are raised again at the end" {
  tab = open_tab("/")
  wait(1s)
  expect ["treble", "middle", "tenor"].map(bell => drawn_angle(tab, bell)) == [70.0, 110.0, 50.0]

  tab.click("Release the bells")
  wait(1150ms)
  expect -45.0 < drawn_angle(tab, "tenor") < -41.0

  tab.set_frame_rate(5)
  wait(15s)
  expect tab.is_visible("Release the bells") and drawn_angle(tab, "tenor") == 50.0
}

test "catching the bells puts them back, with their clappers in the middle" {
  tab = open_tab("/")
  tab.click("Release the bells")
  wait(600ms)

  // The picture shows one frame of the swing, from about that long after the release.
  angle = drawn_angle(tab, "tenor")
  lean = 0.0 - number_in(tab, ".bell-tenor .clapper", "transform", "rotate(", ")")
  expect swing(:tenor, Setting { height: 50, notch: 12 })[550..650]
    .any(frame => frame.angle.is_near(angle, 0.001) and F64(frame.lean).is_near(lean * 100.0, 0.1))

  tab.click("Catch the bells")
  wait(1s)
  expect drawn_angle(tab, "tenor") == 50.0
  expect number_in(tab, ".bell-tenor .clapper", "transform", "rotate(", ")") == 0.0
}

test "a waiting bell stays at its height, tied, while the others swing" {
  tab = open_tab("/?bells=60.1-0.1-170.13.60")
  tab.set_frame_rate(10)
  tab.click("Release the bells")
  wait(5s)
  expect drawn_angle(tab, "tenor").is_near(170.0, 1e-9) and drawn_angle(tab, "treble") < 50.0
  expect number_in(tab, ".bell-tenor .clapper", "transform", "rotate(", ")") == 0.0
  expect tab.count(css(".held")) == 1 and tab.count(css(".bell-tenor.held")) == 1
  wait(2s)
  expect drawn_angle(tab, "tenor") < 160.0 and tab.count(css(".held")) == 0
}

fn drag(tab: BrowserTab, from: (F64, F64), to: (F64, F64)) {
  tab.point_at(role(:img, "The belfry"), from.0, from.1)
  tab.pointer_down()
  tab.point_at(role(:img, "The belfry"), to.0, to.1)
  tab.pointer_up()
}

test "pulling a rope raises its bell, at any size of window" {
  tab = open_window(each(1280, 500), 800)
  drag(tab, (96.0, 270.0), (110.0, 298.0))
  expect readings(tab) == "110° 40 cm 110° 60 cm 50° 120 cm"
  drag(tab, (400.0, 300.0), (400.0, 10.0))
  expect readings(tab) == "110° 40 cm 0° 60 cm 50° 120 cm"
}

test "dragging a bell leaves its wait alone" {
  tab = open_tab("/?bells=70.2.25-110.4-50.12")
  drag(tab, (96.0, 270.0), (110.0, 298.0))
  expect tab.value("Treble height") == "110" and waits(tab) == ["2.5 s", "0 s", "0 s"]
}

test "a bell can be turned by its body, as far as it will go" {
  tab = open_tab("/")
  drag(tab, (846.0, 209.0), (846.0, 131.0))
  expect readings(tab) == "70° 40 cm 110° 60 cm 130° 120 cm"
  drag(tab, (846.0, 131.0), (760.0, 60.0))
  expect readings(tab) == "70° 40 cm 110° 60 cm 170° 120 cm"
}

test "a clapper is shortened by dragging its ball" {
  tab = open_tab("/")
  drag(tab, (901.0, 255.0), (880.0, 237.0))
  expect readings(tab) == "70° 40 cm 110° 60 cm 50° 90 cm"
}

test "dragging the sky, or a bell that's swinging, changes nothing" {
  tab = open_tab("/")
  drag(tab, (480.0, 40.0), (600.0, 300.0))
  tab.click("Release the bells")
  drag(tab, (96.0, 270.0), (96.0, 330.0))
  expect readings(tab) == new_game_readings and tab.is_visible("Catch the bells")
}

test "two fingers pull two ropes, and an interrupted pull stays where it was" {
  (tab, belfry) = (open_tab("/"), role(:img, "The belfry"))
  tab.finger_down(belfry, 96.0, 270.0, finger: 1)
  tab.finger_down(belfry, 703.0, 270.0, finger: 2)
  tab.finger_move(belfry, 96.0, 284.0, finger: 1)
  tab.finger_move(belfry, 703.0, 305.0, finger: 2)
  tab.cancel_touch()
  tab.point_at(belfry, 96.0, 350.0)
  expect readings(tab) == "90° 40 cm 110° 60 cm 100° 120 cm"
}

test "a release takes the rope out of the hand that holds it" {
  (tab, belfry) = (open_tab("/"), role(:img, "The belfry"))
  tab.point_at(belfry, 96.0, 270.0)
  tab.pointer_down()
  tab.press_in("Release the bells", "enter")
  tab.point_at(belfry, 96.0, 330.0)
  expect readings(tab) == new_game_readings and tab.is_visible("Catch the bells")
}

test "a change of request does too" {
  (tab, belfry) = (open_tab("/"), role(:img, "The belfry"))
  tab.point_at(belfry, 96.0, 270.0)
  tab.pointer_down()
  tab.press_in("1. Seven o'clock", "right")
  tab.point_at(belfry, 96.0, 330.0)
  expect readings(tab) == "110° 44 cm 0° 65 cm 0° 78 cm"
}

test "the rope's grip follows the pointer, but can't take a bell below what's asked" {
  tab = open_tab("/")
  tab.click("4. The baby's asleep")
  before = number_in(tab, ".bell-treble .sally", "style", "translate: 0px", "px")
  drag(tab, (96.0, 270.0), (96.0, 298.0))
  after = number_in(tab, ".bell-treble .sally", "style", "translate: 0px", "px")
  expect (after - before).is_near(28.0, 0.01)
  drag(tab, (96.0, 298.0), (96.0, 180.0))
  expect drawn_angle(tab, "treble") == 90.0
}
