import test_tabs { css, open_tab, wait }
import ../page_helpers {
  FakeSpeaker, open_window, ring_to_the_end, score, set_bell, set_plan, set_solution, set_wait,
  status,
}
import ../rules/helpers { solution }
import ../sound/speaker { Speaker }

with test_tabs, Speaker = FakeSpeaker {}

test "a miss is explained, and a hit is thanked and lights a house" {
  tab = open_tab("/")
  ring_to_the_end(tab)
  expect status(tab) == "That was 15 strokes, which is 8 too many."
  expect score(tab) == "0 of 12 done" and tab.count(css(".house.lit")) == 0
  set_plan(tab, solution(:seven))
  ring_to_the_end(tab)
  expect status(tab) == "Just what was asked for!"
  expect tab.is_visible("Seven on the dot. The soup is saved.")
  expect score(tab) == "1 of 12 done" and tab.count(css(".house.lit")) == 1
}

test "the whole village can be satisfied, one letter after another" {
  set_time_limit(120s)
  tab = open_tab("/")
  tab.click("Hurry")
  for request in Request.all {
    expect tab.texts(css(".letter h3")) == [letter(request).title]
    expect tab.texts(css(".terms")) == [letter(request).terms]
    set_plan(tab, solution(request))
    ring_to_the_end(tab)
    if request != :back_rounds { tab.click("Next request") }
  }

  expect score(tab) == "12 of 12 done" and tab.count(css(".house.lit")) == 12
  expect tab.is_visible("Every window in the village is lit. Thank you, ringer.")
}

test "a silent peal can't be carried over to the request for silence" {
  tab = open_tab("/")
  for bell in ["Treble", "Middle", "Tenor"] { set_bell(tab, bell, 20, 7) }
  tab.click("Release the bells")
  wait(each(1s, 10s))
  tab.click("4. The baby's asleep")
  wait(20s)
  expect score(tab) == "0 of 12 done" and status(tab).starts_with("Drag a bell")
}

test "a peal that was rung for pleasure isn't judged by the request that's opened next" {
  tab = open_tab("/")
  tab.click("Ring for pleasure")
  set_plan(tab, solution(:seven))
  tab.set_frame_rate(5)
  tab.click("Release the bells")
  wait(each(1s, 20s))
  tab.click("1. Seven o'clock")
  wait(20s)
  expect score(tab) == "0 of 12 done" and status(tab).starts_with("Drag a bell")
}

test "each request lights its own house" {
  tab = open_tab("/")
  set_solution(tab, :wedding)
  ring_to_the_end(tab)
  expect tab.attribute(css(".house.lit"), "transform") == "translate(868 348)"
}

test "a tenth of a second on one wait loses each request that needs the waits" {
  (request, bell, tenths, miss, culprit) = each(
    (
      Request.angelus,
      "Tenor",
      25,
      "Strokes 6 and 7 were only 1.423 s apart, and it takes 1.5 s.",
      7,
    ),
    (Request.firing, "Middle", 28, "The first volley took 0.189 s, and the limit is 0.1 s.", 3),
    (
      Request.back_rounds,
      "Middle",
      5,
      "Strokes 4 and 5 were only 0.162 s apart, and it takes 0.2 s.",
      5,
    ),
  )
  tab = open_tab("/")
  tab.click("Hurry")
  set_solution(tab, request)
  set_wait(tab, bell, tenths)
  ring_to_the_end(tab)
  expect status(tab) == miss and score(tab) == "0 of 12 done"
  expect tab.attribute(css(".culprit"), "cx")
    == tab.attribute(css(".stroke[data-tip^=\"Stroke {culprit}:\"]"), "cx")

  // The marks now stand on a solution, but it has yet to be rung.
  set_plan(tab, solution(request))
  expect status(tab) == "Last peal: {miss}" and score(tab) == "0 of 12 done"
}

test "all six strokes of a firing sound, and a volley may take exactly 0.1 s" {
  (middle, tenor) = each((27, 23), (28, 24))
  tab = open_tab("/")
  set_solution(tab, :firing)
  set_wait(tab, "Middle", middle)
  set_wait(tab, "Tenor", tenor)
  ring_to_the_end(tab)
  expect status(tab) == "Just what was asked for!" and Speaker.strike.calls.size == 6
}

test "no seal overlaps the next, on any screen" {
  tab = open_window(each(340, 520, 1100), 800)
  (left, right) =
    (tab.bounding_box(css(".seal", text: "6")), tab.bounding_box(css(".seal", text: "7")))
  expect right.x - left.x >= left.width + 4.0
}
