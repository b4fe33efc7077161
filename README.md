# One Pull per Bell

This is a game in a web page. You raise three heavy bells, let them go, and hear what their clappers
make of it. A bell and its clapper are two pendulums, so some settings give steady strokes, some give
doubled knocks, and some swing in silence. Twelve villagers have each written to ask for something
different, and you look for the settings that will please them. The page makes its own sound, and
uses no recordings.

It's written in Stet, whose pages are experimental. It has been tried only in Chromium.

## Start it, and meet a first request

You need Stet, and Node 22.15 or later. Run this in the project's folder:

    stet run --watch

Then open http://127.0.0.1:8080. A new game opens at "Seven o'clock", which asks for exactly seven
strokes, and the bells are set like this:

| Bell | Height | Clapper | Wait |
|-|-|-|-|
| Treble | 70° | 40 cm | 0 s |
| Middle | 110° | 60 cm | 0 s |
| Tenor | 50° | 120 cm | 0 s |

1. Press **Release the bells**, and listen. When they're still, about 15 seconds later, the page says
   "That was 15 strokes, which is 8 too many."
2. The timeline shows that the Treble gave 4 strokes, the Middle 4 and the Tenor 7. So slide the
   Treble's and the Middle's heights down to 0°, and leave the Tenor at 50° and 120 cm.
3. Release the bells again. This time the page says "Just what was asked for!", and the score is
   "1 of 12 done".

Press **Next request** to go on, or pick the last tab to ring for pleasure.

## Playing

A *peal* is all that follows from one release, and a *stroke* is one blow of a clapper on its bell.

- To set a bell, drag it, its rope or its clapper's ball, or use its sliders. The third slider makes
  it *wait* before it goes, and the buttons beside that move it by a tenth of a second.
- **Release the bells**, or R, starts a peal, and a second press catches the bells. **Finish**, or F,
  skips to the verdict. **Hurry**, or H, plays the same strokes three times as fast, and M mutes them.
- The timeline draws each stroke as it sounds, and a larger dot is a louder one. **List the strokes**
  gives their times and loudness.
- The notebook remembers how many strokes each height and clapper gave. Once it has a bell's, hollow
  *pencil marks* on the timeline show where that bell's strokes will fall. **List the pencil marks**
  gives their times.
- **Copy link** shares the bells as they're set.

## Rules that must always hold

- A note sounds only when a clapper meets its bell, and its loudness, from 1 to 100, is set by the
  speed of the impact.
- A clapper that rests against the rim counts as one stroke.
- A request is judged from the exact sequence of strokes, and from nothing else.
- A wait only moves a bell's strokes: they're the same strokes, as loud, each later by exactly the
  wait.
- Pencil marks are just where that bell's strokes fall when it's rung, and never show for a setting
  that the notebook lacks. They make no sound and earn nothing.
- The ghost's request is never earned by a peal in which a bell waited. There the waits stay at 0,
  whatever was saved.
- Finish changes no setting, and does nothing unless a peal is ringing.
- Catching the bells ends a peal unjudged, and Finish can't undo that.
- Scrolling never changes a setting, and never ends a peal.
- The release button and Finish never move in the window because a peal started, rang on or ended.

## The other rules

### Bells and strokes

- A setting always gives the same peal.
- Each bell stays at its height, silent, with its clapper tied in the middle, until it goes. So
  raising a bell makes no sound, and neither does waiting.
- A bell is so much heavier than its clapper that the clapper doesn't disturb it.
- A clapper swings on after its bell has stopped, and may strike it once more. When it no longer
  can, it's tied again as it passes the middle.
- The small bounces of a clapper that's settling are part of its rest. It has to get more than 2°
  from the rim before it can strike again.
- Strokes in the same millisecond all sound, and count in the order Treble, Middle, Tenor.

### Waits

- A bell may wait from 0 to 6 seconds, in tenths. One press starts the whole peal, and times count
  from it.
- A bell at 0° ignores its wait, and never lengthens the peal.
- Picking a square in the notebook or dragging a bell leaves the wait alone.

### How a peal plays and ends

- Hurry speeds up a peal, and hiding the tab pauses it. Both apply to its waits too.
- A peal ends, and is judged, once the bells are still and the clappers are tied.
- Finish is always shown, and is enabled just while a peal is ringing. It ends the peal at once, as
  if it had rung to its end: the bells return to their heights, the verdict or the count appears, a
  request that's met is earned, and the notebook takes each raised bell's count. Strokes that are
  still to come, even from a bell that's waiting, are drawn, counted and judged, and never sound. So
  a request may be earned unheard.
- Changing a setting or opening another request catches the bells. Every slider is a setting, even a
  wait, and even on a bell at 0°.
- Notes that have begun ring on, however the peal ends.
- While the settings differ from the last peal's, its dots are faded, and the sentence about it
  begins "Last peal:".
- While the device has suspended the sound, as in a phone call, the bells swing on unheard. Those
  strokes are drawn and judged, and never sound later. Nor do the notes that it cut off.

### Requests

- Where bells have to take turns, strokes less than 0.1 s apart are a clash.
- The request for silence holds every bell at 90° or higher, or it could be met by doing nothing.
  A peal that starts lower isn't judged.
- In "Firing the bells", the volleys are the first three strokes and the last three.

### The notebook

- The notebook takes a bell's count only once that bell has finished, under its height and clapper,
  whatever its wait.
- Until it has that count, the bell's lane on the timeline says "Not heard yet", unless the bell is
  at 0°. From then on the lane has pencil marks, which move with the bell's wait.

### Saves and links

- The browser saves the notebook, the requests that you've met, and how you left the bells for each,
  waits included.
- A link opens in the last tab, and replaces your own bells there only if you choose to save it.
- A link gives each bell's height, its clapper's notch from 1 to 13, and any wait in tenths, as in
  `?bells=70.2-110.4.15-50.12`. A wait of 0 is left out, though a link that spells it out is accepted.
- In a save or a link that has no waits, they're all 0.

### Keys

- A key that gives a Latin letter goes by that letter, wherever it is.
- A key that gives a letter of another alphabet goes by its place on a US keyboard. Vowel and tone
  signs, as in Thai and Hindi, count as letters.

### Touch screens

- A tap sets a slider as the finger lifts, and a sideways drag sets it as the finger moves.
- A slanting swipe from a slider goes by the way that it sets off, however it turns afterward. If
  that's more up or down than sideways, it only scrolls. Otherwise it only sets the slider.
- A finger that takes hold of a bell, a rope or a ball drags it, and the page holds still. Any other
  swipe on the picture scrolls. Nothing can be held while a peal rings.
- A finger that lands while the page is still moving belongs to that scroll, and sets nothing.

### Holding the buttons still

- A letter keeps its size when its request is met, since on a phone it's above the buttons.
- If the page gets shorter while the buttons are in view, it leaves spare room at its foot, until
  the player scrolls back up.
- Where the letter is above the buttons, they hold still even when opening another ends the peal. A
  shorter letter then has a gap below it until the next is opened, and for a longer one the page
  scrolls. With no peal ringing, a new letter moves them.

## Limits

- A clapper that comes back to the rim from within 2° is silent. The hardest such bounce would have
  a loudness of 12, while other strokes are heard at 1.
- A save that can't be read opens as a new game, without a word. The browser keeps the old text
  under `one-pull-per-bell.unread`.
- A slow device gets no longer lag, so its strokes are up to 6 ms out of rhythm at 24 frames a
  second, and about 60 ms at 10.
- On a live audio clock, notes can be about 10 ms out of rhythm, and more on a slow device.
- Two windows that save within a few milliseconds may lose one's change.
- In an old save, 42 settings may read one too few in the notebook until they're rung again. Their
  pencil marks are right.
- Each stroke that follows its own bell's last within 0.4 s is a double knock, so three quick
  strokes would count as two. No setting gives three that quickly.
- Older versions of the page needn't read newer saves. One from before the waits drops them from a
  save, and can't read one in which request 10, 11 or 12 is met.
- Nothing checks the letters' hints.

## What's proved, and what's tested

The proofs cover how strokes, marks and verdicts are worked out, and stop short of the page itself.
So for every rule below, it's only tested that the page passes on what the player set and pressed,
and that it draws, words, sounds and saves the answer correctly. A loaded save is taken on trust.

Whatever the physics does, it's **proved** that:

- Each bell swings from its own height with its own clapper, and holds still while it waits.
- A peal ends just when its last swing does. The wait of a bell at 0° never lengthens it. When a
  swing ends is only tested.
- There's a stroke each time that a clapper swings clear and then reaches the rim, and at no other
  time. The strokes are in order, with ties as Treble, Middle, Tenor, and none is listed twice.
- A resting clapper counts once: between two strokes, it was more than 2° from the rim. That no hard
  blow is taken for resting is only tested.
- A stroke's loudness comes from the speed of its impact, and a faster one is never quieter.
- A wait only moves a bell's strokes. They're the same strokes, as loud, each later by exactly the
  wait, and none comes during it.
- Pencil marks are just where the strokes will fall, for each raised bell whose setting is found in
  the notebook. Finding it there, and the marks' order, are only tested.
- The notebook takes a bell's count only once its wait and its swing are over. The count itself is
  only tested.
- At any frame rate, the speaker is asked to play each stroke as its moment passes: once, in order,
  with its own bell and loudness, and with a delay of 35 ms at most. Strokes that Finish skips are
  never asked for.
- A peal that's skipped to its end has all its strokes to be judged and counted. That Finish does
  skip it, and then records the result, is only tested.
- A peal earns its request exactly when it has ended, its heights and waits were allowed, and its
  strokes fit the request's definition in `rules/requests.stet`.
- The request for silence is earned only with no strokes and every bell at 90° or higher, and the
  ghost's only if no bell waited. Their bells keep to those limits, whatever was saved.
- Recording a peal's result changes no saved setting. Neither that nor setting the bells ever takes
  away a request that's been earned.
- Each request keeps any settings that it allows, and setting its bells leaves the others' alone.
- When a miss gives a count of strokes, it's the true count, and a stroke that it blames is one of
  the peal's. If it says that the stroke clashed, was too loud, came too soon, ended a slow volley or
  was its bell's second in a volley, that's so, by any limit that the miss gives.

The compiler also **checks** that:

- Only `sound/playback.stet` plays a peal on or asks the speaker for a note. Only
  `sound/speaker.stet` uses Web Audio, and the page loads no recording.
- Only the code for Finish skips a peal to its end, and it never uses the speaker or saves a setting.
  That nothing but the button and F runs that code is only tested.
- A request's bells are set only by the code for changing a setting and the code for saving a link's
  bells. That those run only when the player asks is only tested.

The rest is **only tested**:

- `site/test/sound.mjs` tests the sound that leaves the page. It records the built page in Chromium,
  and finds the blows in the samples. In the peals that it rings, they're just the timeline's strokes,
  each on its own bell, under 70 ms late and in rhythm to 2 ms. It also tries pitch, loudness,
  clipping, silence, waits, two strokes in one millisecond, muting, catching, finishing and a phone
  call. It renders offline at about 60 frames a second, and the call is simulated, so it doesn't hear
  a real device. Below about 30 frames a second, the rhythm is less exact. Nothing judges the timbre.
- `letters.tests` checks that each letter's terms are what's judged. It reads the numbers and bells
  out of the letter, and tries strokes on both sides of each limit. Any other change of wording fails
  it too.
- Tests check the physics, including the speed of each impact. They run all 702 settings of a bell,
  to see that each swing dies away with no stroke still to come, that no hard blow is taken for
  resting, and that each stroke's loudness fits how fast its ball was moving.
- Tests show that every request can be met, and that none is met by the bells that it opens with.
- Tests check which fault a miss reports, which stroke was out of turn, the number or limit that it
  says was wanted, and its figures for knocks and for the gaps between strokes.
- Page tests check that the page rings the bells as its sliders show them, keeps time by the clock,
  pauses while it's hidden, and judges a peal against the request that it was rung for.
- `finish.tests` checks that Finish does nothing unless a peal is ringing, can't undo a catch, and
  leaves a link's bells and Hurry alone.
- `views/steady.tests` checks that the release button and Finish hold still. It scrolls to random
  places in six windows, with each list open and closed, and ends peals in five ways.
- `scrolling.tests` checks that scrolling changes nothing, and that the picture scrolls. It makes
  random swipes on an emulated touch screen. It can't leave the page gliding, and no real phone has
  been tried.
- `site/test/keys.mjs` presses the keys in other layouts.
- `site/test/mishaps.mjs` plays with no Web Audio, with a clipboard that refuses, and through a stall.
- Page tests also cover the picture, the timeline and the drawing of its marks, the notebook,
  dragging, saving and links.

## The code

    stet test              # runs the tests, some of them in Chromium
    stet test --scripts    # also tries the built page (needs Chromium 140 or later)
    stet prove             # proves the claims
    stet release           # writes the site to site/dist

The page is in site/src.

| Where | What it has |
|-|-|
| `app.stet` | The page as a whole, its keys, and the claims about which code may do what |
| `rules/` | The physics, strokes, marks, requests and progress, with their claims and no vars or views |
| `sound/` | The bells' partials, the port that plays them, and the playback that calls it |
| `state/save.stet` | What the browser keeps between visits |
| `state/desk.stet` | The request whose letter is open |
| `state/tower.stet` | How the bells are set, and letting them go |
| `state/link_bells.stet` | A link's bells, until they're saved or given back |
| `state/pealing.stet` | The peal that's ringing or was last rung, and the loop that plays it |
| `state/switches.stet` | Mute and Hurry |
| `state/notebook_page.stet` | Which bell the notebook shows |
| `state/pencil.stet` | The pencil marks for the bells as they're set |
| `views/` | What's drawn, with a style sheet beside each view |
| `views/steady.stet` | Holding the buttons still, which it does by watching the state |
| `keyboard.stet` | Reading a key in any layout |
| `letters.stet`, `words.stet` | What the villagers and the verdicts say |

A module's tests are beside it, in a .tests file of the same name. Finish and scrolling each span
several modules, so their tests are in `finish.tests` and `scrolling.tests`. What the tests share is
in `page_helpers.tests`, `picture_helpers.tests` and `rules/helpers.tests`. The scripts in site/test
are JavaScript, because they have to stand in for parts of the browser and for a keyboard.

Some code looks like a copy so that it can check the original, and has to stay apart from it. That
goes for `is_met` and the judge, for the claims that spell out their own numbers, and for
`left_alone` in `rules/motion.tests`.

The page uses Stet's look, icons, tabs, dialog, toasts, tooltips and shortcuts. It leaves out
extra/data_table, because the notebook is a chart of two settings with no rows to sort or filter, and
the lists of strokes and of marks are plain lists in order of time. It also leaves out extra/gestures
and extra/zoomable, which pan and zoom a whole picture, while here each finger holds its own bell,
and widgets/range_slider, which has two thumbs.
