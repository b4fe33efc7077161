// Mute and Hurry, which stay as they're set until the page is reloaded.
import ../sound/playback { Pace }
import ../sound/speaker { Speaker }

pub var is_muted = false
pub var is_hurried = false
pub live pace: Pace = if @is_hurried { 3 } else { 1 }

pub fn toggle_mute() {
  @is_muted = not @is_muted
  Speaker.set_muted(@is_muted)
}

pub fn toggle_hurry() { @is_hurried = not @is_hurried }
