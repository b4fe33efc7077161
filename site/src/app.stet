import icons { Icon }
import widgets/tooltips { Tooltips }
import ./sound/speaker { Speaker, WebSpeaker }
import ./tower
import ./views/belfry { Belfry }
import ./views/controls { ReleaseBar, Sliders }
import ./views/timeline { Timeline }

with Speaker = WebSpeaker {}

// No note is played but by a peal as it advances.
claim never uses Speaker.strike except [tower.advance]

view Page() {
  <main class="dark">
    <header>
      <h1>"One Pull per Bell"</h1>
      <button class="ghost" on.click={tower.toggle_mute()}>
        <Icon name={if tower.is_muted { icons.volume_x } else { icons.volume_2 }}/>
        if tower.is_muted { "Unmute" } else { "Mute" }
      </button>
    </header>
    <div class="tower">
      <Belfry/>
      <Sliders/>
      <ReleaseBar>
        <p role="status">
          if tower.plan.is_all_down() { "Raise at least one bell." }
        </p>
      </ReleaseBar>
      <Timeline/>
    </div>
    <Tooltips/>
  </main>
}
