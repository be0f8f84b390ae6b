// The terms that claims use to state the spec's rules. None of this is built into the library.

import ./job { Setting }
import ./matrix { Axis, Entry }

// The setting has one of the axis's values, and names the file that lists it.
pub spec fn is_from_axis(setting: Setting, axis: Axis) -> Bool {
  setting.key == axis.name and any listed in axis.values {
    setting.value == listed.value and setting.source == :axis(listed.file)
  }
}

// The settings are one value of each axis, in order.
pub spec fn is_combination(settings: [Setting], axes: [Axis]) -> Bool {
  settings.size == axes.size and every i in 0..axes.size { is_from_axis(settings[i], axes[i]) }
}

// The settings have all the values of some exclusion.
pub spec fn is_ruled_out(settings: [Setting], exclusions: [Entry]) -> Bool {
  any exclusion in exclusions {
    every key, value in exclusion.values {
      any setting in settings { setting.key == key and setting.value == value }
    }
  }
}

// The settings are a combination that has to run.
pub spec fn is_wanted(settings: [Setting], axes: [Axis], exclusions: [Entry]) -> Bool {
  axes.size > 0 and is_combination(settings, axes) and not is_ruled_out(settings, exclusions)
}
