// The strokes so far and the pencil marks for those to come, in a lane for each bell.
import ../rules/bells { Bell }
import ../rules/strokes { Stroke }
import ../state/pealing
import ../state/pencil
import ../state/tower
import ../words { describe, describe_mark, stroke_count }

const lane_height = 40

// A swing's trace has a point for each of this many frames.
const trace_step = 50

// The milliseconds that the timeline covers: the whole peal and every mark, up to the next five
// seconds.
live span = max(pealing.latest?.peal.length else 15_000, pencil.all_marks.last()?.at else 0)
    .ceil_div(5000)
  * 5000

// The timeline stretches to any width, so times are placed as percentages.
fn across(at: Int) -> Text { "{F64(at * 100) / F64(@span)}%" }

fn lane_middle(bell: Bell) -> Int { Int(bell) * lane_height + lane_height / 2 }

// A dot's area grows with its stroke's loudness.
fn radius(stroke: Stroke) -> F64 { 1.5 + 1.2 * F64(stroke.loudness).sqrt() }

// The bell's angle so far, with a point for each `trace_step` frames, in milliseconds and degrees.
fn trace(bell: Bell, points: Size) -> Text {
  ringing = pealing.latest else return ""
  List
    .filled_by(points, i => {
      at = i * trace_step
      "{at},{(0.0 - ringing.peal.frame(bell, at).angle).round()}"
    })
    .join(" ")
}

pub view Timeline() {
  <section class="timeline" class.outdated={tower.is_outdated} aria-label="What was heard">
    <ul class="tallies">
      for bell in Bell.all {
        <li class="bell-{bell.name}">
          "{bell.title} " <b>"{pealing.struck.count(stroke => stroke.bell == bell)}"</b>
        </li>
      }
    </ul>
    <svg
      height={3 * lane_height + 20}
      role="img"
      aria-label="A timeline of {stroke_count(pealing.struck.size)}"
    >
      <Ruler/>
      for bell in Bell.all { <Trace bell={bell}/> }
      <Marks/>
      <Strokes strokes={pealing.struck}/>
      if pealing.verdict is :missed(fault) and fault.culprit() is some(index) {
        stroke = pealing.struck[index]
        <circle
          class="culprit"
          cx={across(stroke.at)}
          cy={lane_middle(stroke.bell)}
          r={radius(stroke) + 5.0}
        />
      }
      if pealing.is_ringing {
        <line
          class="playhead"
          x1={across(pealing.elapsed)}
          x2={across(pealing.elapsed)}
          y2={3 * lane_height}
        />
      }
    </svg>
    for bell in Bell.all {
      if pencil.is_unheard(bell) {
        <p class="unheard bell-{bell.name}" style.margin-top="{lane_middle(bell)}px">
          <span class="sr-only">"{bell.title}: "</span>
          <span>"Not heard yet"</span>
        </p>
      }
    }
  </section>
}

// What the tooltips say, for a keyboard, a finger or a screen reader.
pub view StrokeLists() {
  <div class="lists">
    if pealing.latest is none {
      <p class="empty-note">"Each stroke will be drawn here as you hear it."</p>
    }
    <details class="stroke-list">
      <summary>"List the strokes"</summary>
      if pealing.struck.is_empty() { <p>"Nothing has been heard."</p> }
      <ol>
        for i, stroke in pealing.struck key i { <li>{describe(i, stroke)}</li> }
      </ol>
    </details>
    <details class="mark-list">
      <summary>"List the pencil marks"</summary>
      if pencil.all_marks.is_empty() { <p>"The notebook has no strokes for these settings."</p> }
      <ol>
        for i, mark in pencil.all_marks key i { <li>{describe_mark(i, mark)}</li> }
      </ol>
    </details>
  </div>
}

view Ruler() {
  for second in 0..=@span / 1000 {
    x = across(second * 1000)
    <line class="tick" class.major={second % 5 == 0} x1={x} x2={x} y2={3 * lane_height}/>
    if second % 5 == 0 {
      <text x={x} y={3 * lane_height + 15}>"{second} s"</text>
    }
  }
}

view Trace(bell: Bell) {
  live points = pealing.elapsed.ceil_div(trace_step)

  <svg
    class="trace bell-{bell.name}"
    y={Int(bell) * lane_height}
    height={lane_height}
    viewBox="0 -180 {@span} 360"
    preserveAspectRatio="none"
  >
    <polyline points={trace(bell, @points)}/>
  </svg>
}

// A mark is a ring, which its stroke's dot will just fit inside.
view Marks() {
  for i, mark in pencil.all_marks key i {
    <circle
      class="mark bell-{mark.bell.name}"
      cx={across(mark.at)}
      cy={lane_middle(mark.bell)}
      r={radius(mark) + 2.0}
      data-tip={describe_mark(i, mark)}
    />
  }
}

view Strokes(strokes: [Stroke]) {
  // A thread runs from each stroke to the next, to show the order in which the bells spoke.
  for i in 1..strokes.size {
    (from, to) = (strokes[i - 1], strokes[i])
    <line
      class="thread"
      x1={across(from.at)}
      y1={lane_middle(from.bell)}
      x2={across(to.at)}
      y2={lane_middle(to.bell)}
    />
  }
  for i, stroke in strokes key i {
    <circle
      class="stroke bell-{stroke.bell.name}"
      cx={across(stroke.at)}
      cy={lane_middle(stroke.bell)}
      r={radius(stroke)}
      data-tip={describe(i, stroke)}
    />
  }
}
