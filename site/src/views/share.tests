import test_tabs { css, open_tab }
import ../page_helpers { FakeSpeaker, readings, ring_to_the_end, set_bell, status }
import ../sound/speaker { Speaker }

with test_tabs, Speaker = FakeSpeaker {}

test "a copied link sets a friend's bells the same, and leaves their requests alone" {
  tab = open_tab("/")
  set_bell(tab, "Treble", 170, 13)
  tab.click("Copy link")
  address = tab.copied() else panic("nothing was copied")
  expect address.starts_with("http") and address.ends_with("/?bells=170.13-110.4-50.12")

  friend = open_tab("/?bells=170.13-110.4-50.12", browser: "friend")
  expect friend.texts(css(".letter h3")) == ["Ring for pleasure"]
  expect readings(friend) == "170° 84 cm 110° 60 cm 50° 120 cm"
  expect friend.address() == "/"
  friend.click("1. Seven o'clock")
  expect readings(friend) == "70° 40 cm 110° 60 cm 50° 120 cm"
}

test "a damaged link says so, and opens the game as usual" {
  tab = open_tab("/?bells=900.1-0.1")
  expect tab.is_visible("That link's settings couldn't be read.")
  expect tab.texts(css(".letter h3")) == ["Seven o'clock"]
}

test "listening to a friend's link doesn't lose the bells that were set for pleasure" {
  tab = open_tab("/")
  tab.click("Ring for pleasure")
  set_bell(tab, "Treble", 30, 3)
  open_tab("/?bells=170.13-110.4-50.12").close()
  tab.reload()
  tab.click("Ring for pleasure")
  expect readings(tab) == "30° 44 cm 120° 90 cm 90° 120 cm"
}

test "a link's bells are the ones that ring, until the player goes back to their own" {
  tab = open_tab("/?bells=0.1-0.1-50.12")
  ring_to_the_end(tab)
  expect status(tab) == "That was 7 strokes."

  // Working on a request doesn't end the loan.
  tab.click("1. Seven o'clock")
  tab.type("Treble height", "10")
  tab.click("Ring for pleasure")
  expect readings(tab) == "0° 36 cm 0° 45 cm 50° 120 cm"

  tab.click("Release the bells")
  tab.click("Back to my own bells")
  expect readings(tab) == "150° 40 cm 120° 90 cm 90° 120 cm"
  expect tab.is_visible("Release the bells") and not tab.is_visible("Back to my own bells")
}

test "changing a link's bells makes them the player's own, as the letter warns" {
  tab = open_tab("/?bells=0.1-0.1-50.12")
  warning = "These bells came from a link. Changing one saves them over your own."
  expect tab.is_visible(warning)
  tab.type("Treble height", "10")
  expect readings(tab) == "10° 36 cm 0° 45 cm 50° 120 cm" and not tab.is_visible(warning)
  tab.reload()
  tab.click("Ring for pleasure")
  expect readings(tab) == "10° 36 cm 0° 45 cm 50° 120 cm"
}
