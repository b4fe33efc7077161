// How many strokes each setting gave, for the settings that the player has rung to their end.
import json { Json }
import ./bells { Bell, Setting }
import ./ringing { Ringing }

pub type Notebook { counts: Map<Text, Size> = Map() }
pub Notebook is Json

pub fn Notebook.new() -> Notebook { Notebook {} }

pub fn Notebook.count(self, bell: Bell, setting: Setting) -> Size? {
  @counts.get(key(bell, setting))
}

// Notes each bell that swung and has come to rest, even if the others were caught.
pub fn Notebook.record(edit self, ringing: Ringing) {
  // Nothing is written but for a bell whose wait and swing are both over.
  claim every name: Text {
    @counts.get(name) == (old @counts).get(name) or any bell: Bell {
      name == key(bell, ringing.peal.plan.of(bell))
        and ringing.peal.plan.start(bell) + ringing.peal.swings.of(bell).size <= ringing.elapsed
    }
  }

  for bell in Bell.all {
    setting = ringing.peal.plan.of(bell)
    if setting.height > 0 and ringing.peal.end(bell) <= ringing.elapsed {
      @counts[key(bell, setting)] = ringing.struck().count(stroke => stroke.bell == bell)
    }
  }
}

fn key(bell: Bell, setting: Setting) -> Text { "{bell.name} {setting.height} {setting.notch}" }
