import test_tabs { css, open_tab }
import ../page_helpers { readings, set_bell }

with test_tabs

test "a copied link sets a friend's bells the same, and leaves their requests alone" {
  tab = open_tab("/")
  set_bell(tab, "Treble", 170, 13)
  tab.click("Copy link")
  address = tab.copied() else panic("nothing was copied")
  expect address.starts_with("http") and address.ends_with("/?bells=170.13-110.4-50.12")

  friend = open_tab("/?bells=170.13-110.4-50.12", browser: "friend")
  expect friend.texts(css(".letter h3")) == ["Ring for pleasure"]
  expect readings(friend) == "170° 84 cm 110° 60 cm 50° 120 cm"
  expect friend.address() == "/"
  friend.click("1. Seven o'clock")
  expect readings(friend) == "70° 40 cm 110° 60 cm 50° 120 cm"
}

test "a damaged link says so, and opens the game as usual" {
  tab = open_tab("/?bells=900.1-0.1")
  expect tab.is_visible("That link's settings couldn't be read.")
  expect tab.texts(css(".letter h3")) == ["Seven o'clock"]
}

test "listening to a friend's link doesn't lose the bells that were set for pleasure" {
  tab = open_tab("/")
  tab.click("Ring for pleasure")
  set_bell(tab, "Treble", 30, 3)
  open_tab("/?bells=170.13-110.4-50.12").close()
  tab.reload()
  tab.click("Ring for pleasure")
  expect readings(tab) == "30° 44 cm 120° 90 cm 90° 120 cm"
}
