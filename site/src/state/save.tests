// What's kept between visits, and what becomes of a save that's old, damaged or shared by two tabs.
import json
import test_tabs { css, open_tab, wait }
import ../page_helpers {
  FakeSpeaker, new_game_readings, open_with_save, readings, ring_to_the_end, score, set_plan,
  set_solution, set_wait, waits,
}
import ../rules/bells { Plan, Setting }
import ../rules/helpers { solution }
import ../rules/progress { Progress }
import ../rules/requests { Request }
import ../sound/speaker { Speaker }

with test_tabs, Speaker = FakeSpeaker {}

test "a reload opens the next request, and the last one's solution is still set" {
  tab = open_tab("/")
  set_plan(tab, solution(:seven))
  ring_to_the_end(tab)
  tab.reload()
  expect tab.texts(css(".letter h3")) == ["Knock, knock"]
  tab.click("1. Seven o'clock (done)")
  expect readings(tab) == "0° 36 cm 0° 45 cm 50° 120 cm"
}

test "each bell has its own wait, which is saved with its request's bells" {
  tab = open_tab("/")
  expect waits(tab) == ["0 s", "0 s", "0 s"]
  for (bell, tenths) in [("Treble", 1), ("Middle", 15), ("Tenor", 60)] {
    set_wait(tab, bell, tenths)
  }

  tab.click("2. Knock, knock")
  expect waits(tab) == ["0 s", "0 s", "0 s"]
  tab.reload()
  expect waits(tab) == ["0.1 s", "1.5 s", "6 s"]
  expect readings(tab) == new_game_readings
}

test "two tabs that ring at once each keep what they earn" {
  (first, second) = (open_tab("/"), open_tab("/"))
  set_solution(first, :seven)
  set_solution(second, :knocks)
  first.set_frame_rate(5)
  first.click("Release the bells")
  ring_to_the_end(second)
  expect score(first) == "2 of 12 done" and score(second) == "2 of 12 done"
}

// `stet accept` watches the saved types, but not the text of the keys in their maps.
test "what an earlier visit saved is still understood" {
  saved = """
    \{"met":["seven"],"notebook":\{"counts":\{"tenor 50 12":7}},"plans":\{"free":\{
    "treble":\{"height":10,"notch":1},"middle":\{"height":20,"notch":2},
    "tenor":\{"height":30,"notch":3}}}}
    """
  progress = json.decode<Progress>(saved)
  expect progress.met == [Request.seven] and progress.notebook.count(:tenor, Setting(50, 12)) == 7
  expect progress.plan(none) == Plan(Setting(10, 1), Setting(20, 2), Setting(30, 3))
  expect progress.plan(none).waits == [0, 0, 0]
}

test "a save from when there were nine requests goes on at the tenth, and loses nothing" {
  saved = """
    \{"met":["seven","knocks","steady","hush","duet","noon","gentle","ghost","wedding"],
    "plans":\{"seven":\{"treble":\{"height":0,"notch":1},"middle":\{"height":0,"notch":1},
    "tenor":\{"height":50,"notch":12}}},"notebook":\{"counts":\{"tenor 50 12":7}}}
    """
  tab = open_with_save(saved)
  expect tab.texts(css(".letter h3")) == ["The Angelus"] and score(tab) == "9 of 12 done"
  tab.click("1. Seven o'clock (done)")
  expect tab.is_visible("Next request") and tab.count(css(".finale")) == 0
  expect readings(tab) == "0° 36 cm 0° 45 cm 50° 120 cm" and waits(tab) == ["0 s", "0 s", "0 s"]
  expect tab.texts(css(".count")) == ["7"] and tab.count(css(".mark.bell-tenor")) == 7
}

test "the ghost's bells can't be made to wait, even by a save" {
  saved = """
    \{"plans":\{"ghost":\{"treble":\{"height":0,"notch":1},"middle":\{"height":0,"notch":1},
    "tenor":\{"height":50,"notch":12},"waits":[0,0,60]}}}
    """
  tab = open_with_save(saved)
  expect tab.is_enabled("Tenor wait") and tab.is_enabled("Tenor 0.1 s later")
  tab.click("8. The ghost in the tower")
  expect readings(tab) == "0° 36 cm 0° 45 cm 50° 120 cm" and waits(tab) == ["0 s", "0 s", "0 s"]
  for bell in ["Treble", "Middle", "Tenor"] {
    expect ["wait", "0.1 s sooner", "0.1 s later"].all(name => tab.is_disabled("{bell} {name}"))
  }

  tab.click("Release the bells")
  wait(2600ms)
  expect Speaker.strike.calls.size == 1
}

test "the game can be played with damaged or full storage" {
  tab = open_with_save(`{"met":["seven"],"plans":{"knocks":7}}`)
  tab.set_storage_full(each(false, true))
  set_plan(tab, solution(:seven))
  ring_to_the_end(tab)
  expect score(tab) == "1 of 12 done"
}

test "a save that's cut off opens as a new game, and its text is kept" {
  cut_off = `{"met":["seven"`
  tab = open_with_save(cut_off)
  expect score(tab) == "0 of 12 done" and readings(tab) == new_game_readings
  tab.type("Treble height", "80")
  tab.reload()
  expect tab.value("Treble height") == "80"
  expect tab.stored(:local, "one-pull-per-bell.unread") == cut_off
}
