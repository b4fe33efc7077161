import ./bells { Plan, Setting, height_step, highest, last_notch }

// Every way that one bell can be set.
pub fn all_settings() -> List<Setting> {
  var settings = List<Setting>()
  for height in 0..=highest by height_step {
    for notch in 1..=last_notch { settings.push(Setting { height, notch }) }
  }

  settings
}
