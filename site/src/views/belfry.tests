import test_tabs { css, open_tab, wait }
import ../page_helpers { drawn_angle, new_game_readings, number_in, open_window, readings, waits }
import ../picture_helpers {
  drag, middle_rope, move_finger, moved, point_at, put_finger, sky, take_hold_of, tenor_ball,
  tenor_body, tenor_rope, treble_rope,
}
import ../rules/bells { Setting }
import ../rules/motion { swing }

with test_tabs

test "the bells wait at their heights, swing when released, and are raised again at the end" {
  tab = open_tab("/")
  wait(1s)
  expect ["treble", "middle", "tenor"].map(bell => drawn_angle(tab, bell)) == [70.0, 110.0, 50.0]

  tab.click("Release the bells")
  wait(1150ms)
  expect -45.0 < drawn_angle(tab, "tenor") < -41.0

  tab.set_frame_rate(5)
  wait(15s)
  expect tab.is_visible("Release the bells") and drawn_angle(tab, "tenor") == 50.0
}

test "catching the bells puts them back, with their clappers in the middle" {
  tab = open_tab("/")
  tab.click("Release the bells")
  wait(600ms)

  // The picture shows one frame of the swing, from about that long after the release.
  angle = drawn_angle(tab, "tenor")
  lean = 0.0 - number_in(tab, ".bell-tenor .clapper", "transform", "rotate(", ")")
  expect swing(:tenor, Setting { height: 50, notch: 12 })[550..650]
    .any(frame => frame.angle.is_near(angle, 0.001) and F64(frame.lean).is_near(lean * 100.0, 0.1))

  tab.click("Catch the bells")
  wait(1s)
  expect drawn_angle(tab, "tenor") == 50.0
  expect number_in(tab, ".bell-tenor .clapper", "transform", "rotate(", ")") == 0.0
}

test "a waiting bell stays at its height, tied, while the others swing" {
  tab = open_tab("/?bells=60.1-0.1-170.13.60")
  tab.set_frame_rate(10)
  tab.click("Release the bells")
  wait(5s)
  expect drawn_angle(tab, "tenor").is_near(170.0, 1e-9) and drawn_angle(tab, "treble") < 50.0
  expect number_in(tab, ".bell-tenor .clapper", "transform", "rotate(", ")") == 0.0
  expect tab.count(css(".held")) == 1 and tab.count(css(".bell-tenor.held")) == 1
  wait(2s)
  expect drawn_angle(tab, "tenor") < 160.0 and tab.count(css(".held")) == 0
}

test "a bell sparks when it's struck, and not before" {
  tab = open_tab("/")
  tab.click("Release the bells")
  wait(2s)
  expect tab.count(css(".bell-tenor .spark")) == 0
  wait(600ms)
  expect tab.count(css(".bell-tenor .spark")) == 1

  // It's on the side where the clapper is.
  side = number_in(tab, ".bell-tenor .clapper", "transform", "rotate(", ")").sign()
  expect number_in(tab, ".bell-tenor .blow", "transform", "rotate(", ")") == side * 28.0
}

test "another tab's sliders don't change a clapper that's swinging" {
  (tab, other) = (open_tab("/"), open_tab("/"))
  tab.click("Release the bells")
  other.type("Tenor clapper", "1")
  wait(1s)
  expect tab.attribute(css(".bell-tenor .ball"), "cy") == "20"
  tab.click("Catch the bells")
  expect tab.attribute(css(".bell-tenor .ball"), "cy") == "9"
}

test "pulling a rope raises its bell, at any size of window" {
  tab = open_window(each(1280, 500), 800)
  drag(tab, treble_rope, moved(treble_rope, right: 14.0, down: 28.0))
  expect readings(tab) == "110° 40 cm 110° 60 cm 50° 120 cm"
  drag(tab, middle_rope, moved(middle_rope, down: -290.0))
  expect readings(tab) == "110° 40 cm 0° 60 cm 50° 120 cm"
}

test "dragging a bell leaves its wait alone" {
  tab = open_tab("/?bells=70.2.25-110.4-50.12")
  drag(tab, treble_rope, moved(treble_rope, right: 14.0, down: 28.0))
  expect tab.value("Treble height") == "110" and waits(tab) == ["2.5 s", "0 s", "0 s"]
}

test "a bell can be turned by its body, as far as it will go" {
  tab = open_tab("/")
  raised_body = moved(tenor_body, down: -78.0)
  drag(tab, tenor_body, raised_body)
  expect readings(tab) == "70° 40 cm 110° 60 cm 130° 120 cm"
  drag(tab, raised_body, PicturePoint { x: 760.0, y: 60.0 })
  expect readings(tab) == "70° 40 cm 110° 60 cm 170° 120 cm"
}

test "a clapper is shortened by dragging its ball" {
  tab = open_tab("/")
  drag(tab, tenor_ball, moved(tenor_ball, right: -21.0, down: -18.0))
  expect readings(tab) == "70° 40 cm 110° 60 cm 50° 90 cm"
}

test "dragging the sky, or a bell that's swinging, changes nothing" {
  tab = open_tab("/")
  drag(tab, sky, PicturePoint { x: 600.0, y: 300.0 })
  tab.click("Release the bells")
  drag(tab, treble_rope, moved(treble_rope, down: 60.0))
  expect readings(tab) == new_game_readings and tab.is_visible("Catch the bells")
}

test "two fingers pull two ropes, and an interrupted pull stays where it was" {
  tab = open_tab("/")
  put_finger(tab, treble_rope, finger: 1)
  put_finger(tab, tenor_rope, finger: 2)
  move_finger(tab, moved(treble_rope, down: 14.0), finger: 1)
  move_finger(tab, moved(tenor_rope, down: 35.0), finger: 2)
  tab.cancel_touch()
  point_at(tab, moved(treble_rope, down: 80.0))
  expect readings(tab) == "90° 40 cm 110° 60 cm 100° 120 cm"
}

test "a release takes the rope out of the hand that holds it" {
  tab = open_tab("/")
  take_hold_of(tab, treble_rope)
  tab.press_in("Release the bells", "enter")
  point_at(tab, moved(treble_rope, down: 60.0))
  expect readings(tab) == new_game_readings and tab.is_visible("Catch the bells")
}

test "a change of request takes the rope out of the hand that holds it" {
  tab = open_tab("/")
  take_hold_of(tab, treble_rope)
  tab.press_in("1. Seven o'clock", "right")
  point_at(tab, moved(treble_rope, down: 60.0))
  expect readings(tab) == "110° 44 cm 0° 65 cm 0° 78 cm"
}

test "the rope's grip follows the pointer, but can't take a bell below what's asked" {
  tab = open_tab("/")
  tab.click("4. The baby's asleep")
  before = number_in(tab, ".bell-treble .sally", "style", "translate: 0px", "px")
  drag(tab, treble_rope, moved(treble_rope, down: 28.0))
  after = number_in(tab, ".bell-treble .sally", "style", "translate: 0px", "px")
  expect (after - before).is_near(28.0, 0.01)
  drag(tab, moved(treble_rope, down: 28.0), moved(treble_rope, down: -90.0))
  expect drawn_angle(tab, "treble") == 90.0
}
