// The sliders under each bell, and the button that lets them all go.
import icons { Icon }
import ../rules/bells { Bell, Height, Notch, height_step, highest, last_notch }
import ../tower

pub view Sliders() {
  <div class="sliders">
    for bell in Bell.all { <BellSliders bell={bell}/> }
  </div>
}

view BellSliders(bell: Bell) {
  live setting = tower.plan.of(bell)
  live length = "{bell.clapper_cm(@setting.notch)} cm"

  <div class="bell bell-{bell.name}" role="group" aria-label={bell.title}>
    <h2>{bell.title}</h2>
    <label>
      <span>"Height"</span>
      <input
        type="range"
        aria-label="{bell.title} height"
        aria-valuetext="{@setting.height} degrees"
        min={tower.lowest}
        max={highest}
        step={height_step}
        value={@setting.height}
        on.input={tower.set_height(bell, value)}
      />
      <b>"{@setting.height}°"</b>
    </label>
    <label>
      <span>"Clapper"</span>
      <input
        type="range"
        aria-label="{bell.title} clapper"
        aria-valuetext={@length}
        min="1"
        max={last_notch}
        value={@setting.notch}
        on.input={tower.set_notch(bell, value)}
      />
      <b>{@length}</b>
    </label>
  </div>
}

// The second half of a double click mustn't undo the first.
fn press(event: PointerEvent) {
  if event.click_count <= 1 { tower.release_or_catch() }
}

// A pointer rests on the label, but a keyboard's focus is on the switch.
const hurry_tip = "The same strokes, three times as fast"

pub view ReleaseBar(children: view()) {
  <div class="release-bar">
    <button
      class="release"
      class.primary={not tower.is_ringing}
      disabled={not tower.is_ringing and tower.plan.is_all_down()}
      on.click={press(event)}
    >
      <Icon name={if tower.is_ringing { icons.hand } else { icons.bell_ring }}/>
      if tower.is_ringing { "Catch the bells" } else { "Release the bells" }
    </button>
    children()
    <label class="hurry" data-tip={hurry_tip}>
      <input
        type="checkbox"
        role="switch"
        data-tip={hurry_tip}
        checked={tower.is_hurried}
        on.change={tower.toggle_hurry()}
      />
      "Hurry"
    </label>
  </div>
}
