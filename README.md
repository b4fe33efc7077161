# One Pull per Bell

Raise three heavy bells, let them go, and hear what their clappers make of it. A bell and its
clapper are two pendulums, so some settings give steady strokes, some give doubled knocks, and some
swing in silence. Nine villagers each want something different. The page makes its own sound, and
uses no recordings.

It's written in Stet, whose pages are experimental. It has been tried only in Chromium.

    stet run --watch    # serves it at http://127.0.0.1:8080 (needs Node 22.15 or later)
    stet test           # runs the tests, some of them in Chromium
    stet prove          # proves the claims
    stet release        # writes the site to site/dist

## Playing

1. Read a request, or pick the last tab to ring for pleasure.
2. Set each bell's height and clapper. Drag the bell, its rope or its clapper's ball, or use the
   sliders.
3. Press **Release the bells**, or R. The timeline draws each stroke as it sounds, and a larger dot
   is a louder one. **Hurry** plays the same strokes three times as fast.

The notebook remembers how many strokes each setting gave. It's saved in the browser, along with the
requests that you've met and how you left the bells for each. **Copy link** shares a setting.

## The rules

- A note sounds only when a clapper meets its bell, and its loudness, from 1 to 100, is set by the
  speed of the impact.
- A clapper that rests against the rim counts as one stroke.
- A request is judged from the exact sequence of strokes, and from nothing else.

Where the brief was silent, these were decided:

- The three bells are let go together, and a setting always gives the same peal.
- Each clapper is tied in the middle until the release, so raising a bell makes no sound. The bell
  is so much heavier that its clapper doesn't disturb it.
- The small bounces of a clapper that's settling are part of its rest. It has to get more than 2°
  from the rim before it can strike again.
- A peal is judged only once the bells are still. Catching them, changing a setting or opening
  another request ends it unjudged. Hiding the tab pauses it.
- Where bells have to take turns, strokes less than 0.1 s apart are a clash.
- The request for silence holds every bell at 90° or higher, or it could be met by doing nothing.

## What's proved, and what's tested

The simulation gives a frame for each millisecond of a swing. Whatever those frames are, it's
**proved** that:

- A peal has a stroke for each time that a clapper reaches the rim after swinging clear of it, and
  no others. They're in order, and none is listed twice.
- Between two strokes of one bell, its clapper swung clear of the rim.
- A stroke's loudness comes from the speed in its frame, and a faster impact is never given a lower
  loudness.
- However the time is cut into animation frames, playback hands over each stroke once, in order,
  when its moment has passed.
- A verdict is "met" exactly when the peal has ended and its strokes fit the request's definition in
  `rules/requests.stet`. Recording a peal earns a request only then, and never takes one away.
- The plan for the request for silence has every bell at 90° or higher, whatever was saved.

The compiler also checks that only the function that advances a peal asks the speaker for a note.

These are **only tested**:

- The physics, including the speed of each impact. All 702 settings of a bell are run, to check
  that each swing dies away and that no hard blow is taken for resting.
- That every request can be met, and that none is met by the bells that it opens with.
- That the page passes the strokes to the speaker at the right times, and judges a peal against the
  request that it was rung for.
- The picture, the timeline, the notebook, dragging, saving and links.
- The notes' pitch and decay, and that volume rises with loudness. The Web Audio wiring runs in the
  tests, but none of them listens to it. Its levels and timing were measured once by hand.

That each letter's words match its definition was checked only by reading them.

## The code

It's all in site/src.

| | |
|-|-|
| `rules/` | The physics, strokes, requests and progress, with their claims. It has no vars or views |
| `sound/` | The bells' partials, and the port that plays them |
| `tower.stet` | The page's state, and the loop that plays a peal |
| `views/` | What's drawn, with a style sheet beside each view |
| `letters.stet`, `words.stet` | What the villagers and the verdicts say |

The page uses Stet's look, icons, tabs, dialog, toasts, tooltips and shortcuts. It leaves out
extra/data_table, because the notebook is a chart of two settings with no rows to sort or filter. It
also leaves out extra/gestures and extra/zoomable, which pan and zoom a whole picture, while here
each finger holds its own bell.
