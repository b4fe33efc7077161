// The page as a whole: its parts, and its keys.
import icons { Icon }
import widgets/shortcuts { Command }
import widgets/toasts { ToastList }
import widgets/tooltips { Tooltips }
import ./keyboard
import ./rules/progress { Progress }
import ./rules/ringing { Ringing }
import ./sound/playback
import ./sound/speaker { Speaker, WebSpeaker }
import ./state/link_bells
import ./state/pealing
import ./state/switches
import ./state/tower
import ./views/belfry { Belfry }
import ./views/controls { ReleaseBar, Sliders }
import ./views/help { Help }
import ./views/notebook_chart { NotebookChart }
import ./views/post { Post }
import ./views/share { ShareButton }
import ./views/status { Status }
import ./views/steady { LetterGap, SpareRoom }
import ./views/timeline { StrokeLists, Timeline }

with Speaker = WebSpeaker {}

// No note is played but by a peal as it advances, and no peal advances unheard, unless the player
// finishes it.
claim never uses Speaker.strike except [playback.advance]
claim never uses Ringing.advance except [playback.advance]
claim never uses Ringing.finish except [pealing.finish]

// Nothing saves over the bells that a player has set, except that player's own choice.
claim never uses Progress.set_plan except [tower.change_plan, link_bells.save_as_own]

type Shortcut = release | finish | hurry | mute | help

const commands: List<Command<Shortcut>> = [
  Command { id: :release, label: "Release or catch the bells", keys: "r" },
  Command { id: :finish, label: "Finish the peal at once", keys: "f" },
  Command { id: :hurry, label: "Hurry, or stop hurrying", keys: "h" },
  Command { id: :mute, label: "Mute or unmute", keys: "m" },
  Command { id: :help, label: "How it works", keys: "?" },
]

var listener = shortcuts.Listener()
var shows_help = false

fn press(event: KeyEvent) {
  // A key that's held down would release and catch the bells over and over.
  if event.repeat { return }
  shortcut = @listener.press(keyboard.in_latin(event), commands) else return
  match shortcut {
    :release => tower.release_or_catch()
    :finish => pealing.finish()
    :hurry => switches.toggle_hurry()
    :mute => switches.toggle_mute()
    :help => @shows_help = true
  }
}

view Page() {
  <main class="dark" on.keydown={press(event)}>
    <Masthead/>
    <div class="post-place"><Post/><LetterGap/></div>
    <div class="tower">
      <Belfry/>
      <Sliders/>
      <ReleaseBar><Status/></ReleaseBar>
      <Timeline/>
      <StrokeLists/>
    </div>
    <NotebookChart/>
    if @shows_help {
      <Help on.close={@shows_help = false}><shortcuts.Sheet commands={commands}/></Help>
    }
    <SpareRoom/>
    <Tooltips/>
    <ToastList/>
  </main>
}

view Masthead() {
  live mute_label = if switches.is_muted { "Unmute" } else { "Mute" }

  <header>
    <h1>"One Pull per Bell"</h1>
    <p class="tagline">"A bell and its clapper are two pendulums, and they seldom agree."</p>
    <button class="ghost" aria-label="How it works" on.click={@shows_help = true}>
      <Icon name={icons.book_open}/>
      <span class="wide-only">"How it works"</span>
    </button>
    <ShareButton/>
    <button class="ghost" aria-label={@mute_label} on.click={switches.toggle_mute()}>
      <Icon name={if switches.is_muted { icons.volume_x } else { icons.volume_2 }}/>
      <span class="wide-only">{@mute_label}</span>
    </button>
  </header>
}
