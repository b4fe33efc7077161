# Reviews

## 2027-01-09, of 03bde98

One bug was found. Everything was tried on the built page, in Chromium.

### Bug: Finish jumps as a peal starts and ends, and the next click can change a saved setting

**Input.** In a new game, in a window of 1280 by 720, press Release the bells and then Finish. Open
"List the strokes", and scroll to the bottom of the page to read it. Click the middle of Release the
bells. Without moving the mouse, click again a second later to catch them.

**The right answer.** The buttons stay where they are, and the second click catches the bells and
changes nothing. TICKET.md says that Finish "stays in one place as a peal starts and ends", and
README.md says so too.

**What happened.** At the release, both buttons jumped 119 px down. The second click landed on the
Treble's height slider, and changed it from 70° to 50°. A double click on Release did the same, and
the Treble was still at 50° after a reload. At 1920 by 1000 the jump was 58 px, and the click changed
the Treble's wait from 0 to 0.5 s.

At 1366 by 768 the jump was 136 px, and the click missed and left the bells ringing. Finish then crept
back up as the strokes came, or jumped back at once when F was pressed. On a touch tablet of 820 by
1180 it jumped 136 px. On laptops and tablets it held still with the list closed, and on a phone
390 px wide it held still whenever it was wholly in view.

### For the owner to decide

- **A damaged save loses all progress without a word,** as README.md's limits say. With its last five
  characters cut off, or one height changed to 55, a save at "12 of 12 done" opened at "0 of 12 done".
  The old text was kept under `one-pull-per-bell.unread`, where a player won't find it. A full or
  blocked storage does get a notice.
- **Some blows that could be heard are silent,** as the limits also say. The Treble at 170° and 64 cm
  meets its rim at 1.982 s as hard as a stroke of loudness 12, and nothing sounds or is counted.
- **Finish can earn a request with no sound at all,** which is README.md's open question. Pressed
  straight after each release, it earned all twelve without one note.
- **Two windows that save within a few milliseconds lose one's change.** Each met a different request
  and said "Just what was asked for!", but the score in both was "1 of 12 done". That happened in all
  ten tries up to 5 ms apart, and in none from 20 ms. It isn't counted as a bug, since a player would
  hardly manage it, and `stet doc PAGES.saving` gives it as a limit of the browser. README.md doesn't.

### Tried, and found right

- About 400 peals near the requests' solutions, across all thirteen tabs, with and without Hurry, and
  with reloads between some. Each was rung out, or caught or finished at a random moment. The dots,
  marks, number of notes, verdicts, score and notebook matched a separate model of the letters' terms.
  That model took each bell's strokes from the page's own physics.
- The hints for requests 3 to 5, 7 to 9, 11 and 12, against all 702 settings. Each leads to a solution.
- The longest peal, a hidden tab, a stall of four seconds, 10 frames a second, and no Web Audio.
- R and F with the focus on a slider, the switch or a disabled button, and with Caps Lock. A held
  Enter, a drag that ends outside the picture, and double clicks on the buttons for a link's bells.
- Empty, doubled, oversized and malformed links, saves edited by hand, and a full or blocked storage.

Nothing was tried on a real phone, or heard through a real speaker.
