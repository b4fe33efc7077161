// The pencil marks for the bells as they're now set.
import ../rules/bells { Bell }
import ../rules/marks { forecast, place }
import ./save
import ./tower

// Each bell has live values of its own, so that it's swung again only when its height, its clapper
// or the notebook changes.
live treble_setting = tower.plan.treble
live middle_setting = tower.plan.middle
live tenor_setting = tower.plan.tenor
live treble = forecast(save.notebook, :treble, @treble_setting)
live middle = forecast(save.notebook, :middle, @middle_setting)
live tenor = forecast(save.notebook, :tenor, @tenor_setting)

pub live all_marks = place(@treble, @middle, @tenor, tower.plan)

pub fn is_unheard(bell: Bell) -> Bool {
  match bell {
    :treble => @treble == :unheard
    :middle => @middle == :unheard
    :tenor => @tenor == :unheard
  }
}
