// The picture of the three bells.
import browser
import ../rules/bells { Bell, Notch }
import ../rules/motion { Frame }
import ../state/desk
import ../state/pealing
import ../state/save
import ../state/tower
import ./grips { Grip, grip_at }
import ./hung_bell { HungBell, Metals, Spark }
import ./layout { PicturePoint }
import ./pointer { WindowPoint, is_page_moving }
import ./scenery { Scenery }

// In milliseconds of the peal.
const spark_life = 900

// A drag is measured from where the picture's corner was when it began, so that only the pointer's
// own movement counts, and not the page's scrolling.
data Drag { grip: Grip, corner: WindowPoint }

fn corner_of(event: PointerEvent) -> WindowPoint {
  WindowPoint { x: event.client_x - event.x, y: event.client_y - event.y }
}

// Where the pointer is in a picture that has its corner there, and may be drawn at any size.
fn in_picture(event: PointerEvent, corner: WindowPoint) -> PicturePoint {
  zoom = layout.width / event.width
  PicturePoint { x: (event.client_x - corner.x) * zoom, y: (event.client_y - corner.y) * zoom }
}

// Another tab may change the saved plan at any time, but a peal keeps the clappers that it began
// with.
fn notch_of(bell: Bell) -> Notch {
  if pealing.under_way is some(ringing) { return ringing.peal.plan.of(bell).notch }
  tower.plan.of(bell).notch
}

// A bell is held, with its clapper tied, until the release and then until its wait is over.
fn is_held(bell: Bell) -> Bool {
  ringing = pealing.under_way else return true
  ringing.elapsed < ringing.peal.plan.start(bell)
}

// Where a bell and its clapper are now: swinging, or else held ready at their height.
fn frame_of(bell: Bell) -> Frame {
  if pealing.under_way is some(ringing) { return ringing.peal.frame(bell, ringing.elapsed) }
  Frame { angle: F64(tower.plan.of(bell).height), lean: 0, speed: 0 }
}

pub view Belfry() {
  // What each pointer has hold of, so that two fingers can raise two bells.
  var drags = Map<Int, Drag>()
  var is_over_a_grip = false

  fn take_hold(event: PointerEvent) {
    if event.button != 0 or pealing.is_ringing { return }
    corner = corner_of(event)
    grip = grip_at(tower.plan, in_picture(event, corner)) else return
    if @drags.any((_, other) => other.grip.bell == grip.bell) { return }
    @drags[event.id] = Drag { grip, corner }
  }

  // This comes just after take_hold, and stops the page from scrolling while anything is held.
  fn hold_or_scroll(event: TouchEvent) {
    if is_page_moving(event) { @drags = Map() }
    if not @drags.is_empty() { event.prevent_default() }
  }

  fn follow(event: PointerEvent) {
    @is_over_a_grip = grip_at(tower.plan, in_picture(event, corner_of(event))) is not none
    if @drags.get(event.id) is some(drag) {
      tower.adjust(drag.grip.bell, drag.grip.setting_at(in_picture(event, drag.corner)))
    }
  }

  // A release, or a change of request, takes the bells out of the player's hands.
  task let_go {
    restart on pealing.is_ringing, desk.request

    @drags = Map()
  }

  <svg
    viewBox="0 0 {layout.width} {layout.height}"
    role="img"
    aria-label="The belfry"
    class.can-grip={@is_over_a_grip and not pealing.is_ringing}
    class.gripped={not @drags.is_empty()}
    on.mount={element.on_touchstart(touch => hold_or_scroll(touch), passive: false)}
    on.pointerdown={take_hold(event)}
    on.pointermove={follow(event)}
    on.pointerup={@drags.swap_remove(event.id)}
    on.pointercancel={@drags.swap_remove(event.id)}
  >
    <Metals/>
    <Scenery met={save.met}/>
    for bell in Bell.all {
      <HungBell bell={bell} notch={notch_of(bell)} frame={frame_of(bell)} is_held={is_held(bell)}>
        <Sparks bell={bell}/>
      </HungBell>
    }
  </svg>
}

view Sparks(bell: Bell) {
  live fresh = pealing.struck.filter(it => it.bell == bell and pealing.elapsed - it.at < spark_life)

  if pealing.under_way is some(ringing) {
    for stroke in @fresh key stroke.at {
      <Spark
        notch={notch_of(bell)}
        lean={ringing.peal.frame(bell, stroke.at).lean}
        loudness={stroke.loudness}
        age={F64(pealing.elapsed - stroke.at) / F64(spark_life)}
      />
    }
  }
}
