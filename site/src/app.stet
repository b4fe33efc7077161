import icons { Icon }
import widgets/toasts { ToastList }
import widgets/tooltips { Tooltips }
import ./sound/speaker { Speaker, WebSpeaker }
import ./tower
import ./views/belfry { Belfry }
import ./views/controls { ReleaseBar, Sliders }
import ./views/notebook_chart { NotebookChart }
import ./views/post { Post }
import ./views/share { ShareButton }
import ./views/status { Status }
import ./views/timeline { Timeline }

with Speaker = WebSpeaker {}

// No note is played but by a peal as it advances.
claim never uses Speaker.strike except [tower.advance]

view Page() {
  <main class="dark">
    <header>
      <h1>"One Pull per Bell"</h1>
      <p class="tagline">"A bell and its clapper are two pendulums, and they seldom agree."</p>
      <ShareButton/>
      <button class="ghost" on.click={tower.toggle_mute()}>
        <Icon name={if tower.is_muted { icons.volume_x } else { icons.volume_2 }}/>
        if tower.is_muted { "Unmute" } else { "Mute" }
      </button>
    </header>
    <div class="post-place"><Post/></div>
    <div class="tower">
      <Belfry/>
      <Sliders/>
      <ReleaseBar><Status/></ReleaseBar>
      <Timeline/>
    </div>
    <NotebookChart/>
    <Tooltips/>
    <ToastList/>
  </main>
}
