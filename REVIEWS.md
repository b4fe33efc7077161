# Reviews

## 2027-01-09, of 03bde98

One bug was found. Everything was tried on the built page, in Chromium.

### Bug: Finish jumps as a peal starts and ends, and the next click can change a saved setting

**Input.** In a new game, in a window of 1280 by 720, press Release the bells and then Finish. Open
"List the strokes", and scroll to the bottom of the page to read it. Click the middle of Release the
bells. Without moving the mouse, click again a second later to catch them.

**The right answer.** The buttons stay where they are, and the second click catches the bells and
changes nothing. TICKET.md says that Finish "stays in one place as a peal starts and ends", and
README.md says so too.

**What happened.** At the release, both buttons jumped 119 px down. The second click landed on the
Treble's height slider, and changed it from 70° to 50°. A double click on Release did the same, and
the Treble was still at 50° after a reload. At 1920 by 1000 the jump was 58 px, and the click changed
the Treble's wait from 0 to 0.5 s.

At 1366 by 768 the jump was 136 px, and the click missed and left the bells ringing. Finish then crept
back up as the strokes came, or jumped back at once when F was pressed. On a touch tablet of 820 by
1180 it jumped 136 px. On laptops and tablets it held still with the list closed, and on a phone
390 px wide it held still whenever it was wholly in view.

### For the owner to decide

- **A damaged save loses all progress without a word,** as README.md's limits say. With its last five
  characters cut off, or one height changed to 55, a save at "12 of 12 done" opened at "0 of 12 done".
  The old text was kept under `one-pull-per-bell.unread`, where a player won't find it. A full or
  blocked storage does get a notice.
- **Some blows that could be heard are silent,** as the limits also say. The Treble at 170° and 64 cm
  meets its rim at 1.982 s as hard as a stroke of loudness 12, and nothing sounds or is counted.
- **Finish can earn a request with no sound at all,** which is README.md's open question. Pressed
  straight after each release, it earned all twelve without one note.
- **Two windows that save within a few milliseconds lose one's change.** Each met a different request
  and said "Just what was asked for!", but the score in both was "1 of 12 done". That happened in all
  ten tries up to 5 ms apart, and in none from 20 ms. It isn't counted as a bug, since a player would
  hardly manage it, and `stet doc PAGES.saving` gives it as a limit of the browser. README.md doesn't.

### Tried, and found right

- About 400 peals near the requests' solutions, across all thirteen tabs, with and without Hurry, and
  with reloads between some. Each was rung out, or caught or finished at a random moment. The dots,
  marks, number of notes, verdicts, score and notebook matched a separate model of the letters' terms.
  That model took each bell's strokes from the page's own physics.
- The hints for requests 3 to 5, 7 to 9, 11 and 12, against all 702 settings. Each leads to a solution.
- The longest peal, a hidden tab, a stall of four seconds, 10 frames a second, and no Web Audio.
- R and F with the focus on a slider, the switch or a disabled button, and with Caps Lock. A held
  Enter, a drag that ends outside the picture, and double clicks on the buttons for a link's bells.
- Empty, doubled, oversized and malformed links, saves edited by hand, and a full or blocked storage.

Nothing was tried on a real phone, or heard through a real speaker.

## 2027-01-09, second review, of 2e2234d

One new bug was found, and more cases of the one above. The code is unchanged since that review.
Everything was tried on the built page in Chromium, whose touch screen was emulated.

### Bug: scrolling on a phone overwrites a saved setting, and catches the bells

**Input.** In a new game, on a touch screen of 390 by 844, open "Firing the bells". Set the bells of
TICKET.md's case 1, release them and press Finish, which earns the request. Now scroll toward the
notebook: put a finger on the middle of the Middle's height slider, and swipe 200 px straight up.

**The right answer.** The page scrolls, and the Middle stays at 40°. README.md says that a request's
bells are saved as you left them, and are set "only when the player asks". Nobody who scrolls is
asking to replace their solution.

**What happened.** The page scrolled 185 px, and the Middle went from 40° to 80°. It was still at 80°
after a reload, and the peal then gave "That was 7 strokes, which is 1 too many." The request stayed
done, but its solution was gone, and there's no undo. A swipe down from the same slider during a
peal caught the bells, unjudged. The clapper and wait sliders did the same to their settings.

A bare slider on an empty page does this too in Chromium. But here all nine lie between the timeline
and the notebook, in a panel 369 px tall. At 250 px from the left, where a right thumb might scroll,
they cover 73% of that height.

### More cases of Finish jumping

These go beyond the first review, which found it still with the list closed, and on a phone.

- On a phone of 390 by 844 or 360 by 740, in a new game, scroll until Finish is wholly in view and 2
  to 12 px from the top. Tap Release the bells. Finish should stay put, and moved 25 px down. After
  one finished peal, with "List the strokes" open, it moved 272 px. From 16 px down it held still.
- In a window 681 or 690 px wide and 1000 tall, with both lists closed, release and catch the bells.
  Scroll to the bottom, and release them again. Finish moved 18 px down. At 700 px it held still.

### For the owner to decide

- **The rhythm is looser on a live audio clock** than the 2 ms that README.md gives for its offline
  recording. At full speed, the times at which notes were set to start were up to 10 ms out of
  rhythm. With the processor slowed six times they were 20 ms out, or 47 ms with Hurry.
- **R and F do nothing on a Russian keyboard layout,** where those keys give "к" and "а".
- **On a phone, a swipe that starts on the picture doesn't scroll,** even where it holds nothing.

### Tried, and found right

- All 663 raised settings, with random waits, against a copy of the physics in Python. Every stroke's
  time and loudness, every pencil mark and the whole saved notebook matched. The page stayed quick
  with the notebook full.
- The hints that the first review left, for requests 1, 2, 6 and 10. Each leads to a solution.
- About 140 drags of a rope, a bell or a ball, by mouse and by finger. Two fingers, a cancelled touch,
  and the sliders on entering and leaving the request for silence.
- A save written by the build from before the waits, and a restart of the browser. Leaving in the
  middle of a peal, earning a request in another window, and coming Back.
- The first release on a live audio clock, slowed up to twenty times. No stroke lacked its note.
- The focus after Finish and Next request, quick taps, a refused clipboard, forced colors, and the
  timeline of 30 s on a phone 320 px wide.

Nothing was tried on a real phone, in another browser, or through a real speaker.
