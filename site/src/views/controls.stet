// The sliders under each bell, and the buttons that start and end a peal.
import icons { Icon }
import ../rules/bells { Bell, Height, Notch, Wait, height_step, highest, last_notch, longest_wait }
import ../state/desk
import ../state/pealing
import ../state/switches
import ../state/tower
import ../words { seconds }
import ./slider { Slider }

pub view Sliders() {
  <div class="sliders">
    for bell in Bell.all { <BellSliders bell={bell}/> }
  </div>
}

view BellSliders(bell: Bell) {
  live setting = tower.plan.of(bell)
  live length = "{bell.clapper_cm(@setting.notch)} cm"

  <div class="bell bell-{bell.name}" role="group" aria-label={bell.title}>
    <h2>{bell.title}</h2>
    <label>
      <span>"Height"</span>
      <Slider
        class="slider"
        aria-label="{bell.title} height"
        aria-valuetext="{@setting.height} degrees"
        min={desk.lowest}
        max={highest}
        step={height_step}
        position={@setting.height}
        on.set={tower.set_height(bell, value)}
      />
      <b>"{@setting.height}°"</b>
    </label>
    <label>
      <span>"Clapper"</span>
      <Slider
        class="slider"
        aria-label="{bell.title} clapper"
        aria-valuetext={@length}
        min="1"
        max={last_notch}
        position={@setting.notch}
        on.set={tower.set_notch(bell, value)}
      />
      <b>{@length}</b>
    </label>
    <WaitSlider bell={bell}/>
  </div>
}

// The slider's steps are too fine for a finger, so a button at each end moves it by one.
view WaitSlider(bell: Bell) {
  live wait = tower.plan.wait(bell)

  <div class="wait">
    <label for="wait-{bell.name}">"Wait"</label>
    <Nudge bell={bell} to={Wait.of(@wait - 1)} aria-label="{bell.title} 0.1 s sooner">
      <Icon name={icons.minus}/>
    </Nudge>
    <Slider
      class="slider"
      id="wait-{bell.name}"
      aria-label="{bell.title} wait"
      aria-valuetext="{F64(@wait) / 10.0} seconds"
      min="0"
      max={longest_wait}
      disabled={not desk.may_wait}
      position={@wait}
      on.set={tower.set_wait(bell, value)}
    />
    <Nudge bell={bell} to={Wait.of(@wait + 1)} aria-label="{bell.title} 0.1 s later">
      <Icon name={icons.plus}/>
    </Nudge>
    <b>{seconds(@wait * 100)}</b>
  </div>
}

view Nudge(bell: Bell, to: Wait?, children: view(), ...button) {
  <button
    class="nudge"
    disabled={to is none or not desk.may_wait}
    on.click={if to is some(wait) { tower.set_wait(bell, wait) }}
    ...
  >
    children()
  </button>
}

// The second half of a double click mustn't undo the first.
fn press(event: PointerEvent) {
  if event.click_count <= 1 { tower.release_or_catch() }
}

// A pointer rests on the label, but a keyboard's focus is on the switch.
const hurry_tip = "The same strokes, three times as fast"

pub view ReleaseBar(children: view()) {
  <div class="release-bar">
    <button
      class="release"
      class.primary={not pealing.is_ringing}
      disabled={not pealing.is_ringing and tower.plan.is_all_down()}
      on.click={press(event)}
    >
      <Icon name={if pealing.is_ringing { icons.hand } else { icons.bell_ring }}/>
      if pealing.is_ringing { "Catch the bells" } else { "Release the bells" }
    </button>
    <button class="finish" disabled={not pealing.is_ringing} on.click={pealing.finish()}>
      "Finish"
    </button>
    children()
    <label class="hurry" data-tip={hurry_tip}>
      <input
        type="checkbox"
        role="switch"
        data-tip={hurry_tip}
        checked={switches.is_hurried}
        on.change={switches.toggle_hurry()}
      />
      "Hurry"
    </label>
  </div>
}
