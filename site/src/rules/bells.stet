// The three bells, and the three things that a player may set on each.
import json { Json }

// Each bell is the same shape at another size, so its parts are measured in its own `unit`, which
// is in centimeters. `reach` is the length, in units, of a plain pendulum that keeps its time.
pub table Bell | title: Str | unit: Int | reach: Int {
  treble       | "Treble"   | 4         | 21
  middle       | "Middle"   | 5         | 19
  tenor        | "Tenor"    | 6         | 20
}

// A clapper is hinged this many units below its bell's axle.
pub const hinge_depth = 4

pub const highest = 170
pub const height_step = 10
pub const last_notch = 13
pub const longest_wait = 60

// The degrees through which a bell is raised. At 0 it hangs mouth down, and stays still.
pub type Height = Int where 0 <= it <= highest and it % height_step == 0

// Each notch makes a clapper one unit longer.
pub type Notch = Int where 1 <= it <= last_notch

// The tenths of a second for which a bell is held after the release.
pub type Wait = Int where 0 <= it <= longest_wait

// All that decides how a bell swings. Its wait isn't here, so it can't affect that.
pub data Setting { height: Height, notch: Notch }
pub Setting is Json

// How all three bells are set. The waits are in the order of Bell.all.
pub data Plan { treble: Setting, middle: Setting, tenor: Setting, waits: [Wait; 3] = [0, 0, 0] }
pub Plan is Json

pub fn Setting.new(height: Height, notch: Notch) -> Setting { Setting { height, notch } }

pub fn Plan.new(treble: Setting, middle: Setting, tenor: Setting) -> Plan {
  Plan { treble, middle, tenor }
}

pub fn clapper_units(notch: Notch) -> Int { 8 + notch }

pub fn Bell.clapper_cm(self, notch: Notch) -> Int { clapper_units(notch) * @unit }

pub fn Plan.of(self, bell: Bell) -> Setting {
  match bell {
    :treble => @treble
    :middle => @middle
    :tenor => @tenor
  }
}

pub fn Plan.set(edit self, bell: Bell, setting: Setting) {
  claim every other: Bell {
    @of(other) == if other == bell { setting } else { (old self).of(other) }
  }

  claim @waits == old @waits

  match bell {
    :treble => @treble = setting
    :middle => @middle = setting
    :tenor => @tenor = setting
  }
}

pub fn Plan.wait(self, bell: Bell) -> Wait { @waits[Int(bell)] }

pub fn Plan.set_wait(edit self, bell: Bell, wait: Wait) {
  claim every other: Bell {
    @wait(other) == if other == bell { wait } else { (old self).wait(other) }
  }

  claim every other: Bell { @of(other) == (old self).of(other) }

  @waits[Int(bell)] = wait
}

// The milliseconds from the release until a bell goes. One that's down has nothing to wait for.
pub fn Plan.start(self, bell: Bell) -> Size {
  if @of(bell).height == 0 { 0 } else { @wait(bell) * 100 }
}

pub fn Plan.is_all_down(self) -> Bool { Bell.all.all(bell => @of(bell).height == 0) }
