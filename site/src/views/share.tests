import test_tabs { css, open_tab }
import ../page_helpers {
  FakeSpeaker, new_game_readings, pleasure_readings, readings, ring_to_the_end, set_bell, status,
  waits,
}
import ../picture_helpers { move_finger, moved, put_finger, treble_rope }
import ../sound/speaker { Speaker }

with test_tabs, Speaker = FakeSpeaker {}

test "a copied link sets a friend's bells the same, and leaves their requests alone" {
  tab = open_tab("/")
  set_bell(tab, "Treble", 170, 13)
  tab.click("Copy link")
  address = tab.copied() else panic("nothing was copied")
  expect address.starts_with("http") and address.ends_with("/?bells=170.13-110.4-50.12")

  friend = open_tab("/?bells=170.13-110.4-50.12", browser: "friend")
  expect friend.texts(css(".letter h3")) == ["Ring for pleasure"]
  expect readings(friend) == "170° 84 cm 110° 60 cm 50° 120 cm"
  expect friend.address() == "/"
  friend.click("1. Seven o'clock")
  expect readings(friend) == new_game_readings
}

test "a link is copied as it came, with or without waits" {
  (bells, middle) = each(("70.2-110.4.15-50.12", "1.5 s"), ("70.2-110.4-50.12", "0 s"))
  tab = open_tab("/?bells={bells}")
  expect readings(tab) == new_game_readings and waits(tab) == ["0 s", middle, "0 s"]
  tab.click("Copy link")
  expect tab.copied()?.ends_with("/?bells={bells}") == true
}

test "a damaged link says so, and opens the game as usual" {
  tab = open_tab("/?bells={each("900.1-0.1", "70.2-110.4.61-50.12")}")
  expect tab.is_visible("That link's settings couldn't be read.")
  expect tab.texts(css(".letter h3")) == ["Seven o'clock"]
}

test "listening to a friend's link doesn't lose the bells that were set for pleasure" {
  tab = open_tab("/")
  tab.click("Ring for pleasure")
  set_bell(tab, "Treble", 30, 3)
  open_tab("/?bells=170.13-110.4-50.12").close()
  tab.reload()
  tab.click("Ring for pleasure")
  expect readings(tab) == "30° 44 cm 120° 90 cm 90° 120 cm"
}

test "a link's bells are the ones that ring, until the player goes back to their own" {
  tab = open_tab("/?bells=0.1-0.1-50.12")
  ring_to_the_end(tab)
  expect status(tab) == "That was 7 strokes."

  // Working on a request doesn't end the loan.
  tab.click("1. Seven o'clock")
  tab.type("Treble height", "10")
  tab.click("Ring for pleasure")
  expect readings(tab) == "0° 36 cm 0° 45 cm 50° 120 cm"

  tab.click("Release the bells")
  tab.click("Back to my own bells")
  expect readings(tab) == pleasure_readings
  expect tab.is_visible("Release the bells") and not tab.is_visible("Back to my own bells")
}

test "a link's bells can be changed, and replace the player's own only when they ask" {
  (is_kept, afterward) = each((true, "10° 36 cm 0° 45 cm 50° 120 cm"), (false, pleasure_readings))
  tab = open_tab("/?bells=0.1-0.1-50.12")
  tab.type("Treble height", "10")
  if is_kept { tab.click("Save them in place of mine") }
  expect readings(tab) == "10° 36 cm 0° 45 cm 50° 120 cm"
  expect tab.is_visible("These bells came from a link, and aren't saved.") == not is_kept
  tab.reload()
  tab.click("Ring for pleasure")
  expect readings(tab) == afterward
}

test "on a phone, the belfry stays under the finger that changes a link's bells" {
  tab = open_tab("/?bells=0.1-0.1-50.12")
  tab.resize(390, 800)
  height = tab.bounding_box(css(".post")).height
  put_finger(tab, treble_rope)
  move_finger(tab, moved(treble_rope, down: 14.0))
  expect tab.value("Treble height") == "20" and tab.bounding_box(css(".post")).height == height
}
