// Which combinations of axis values have to run.

part of rules

// The settings are a combination that has to run in this variant.
pub spec fn is_wanted_in(merged: Merged, variant: Int, settings: [Setting]) -> Bool {
  is_wanted(settings, merged.axes[variant], exclusions_in(merged.layout, variant))
}

// The settings are a combination that has to run.
pub spec fn is_wanted(settings: [Setting], axes: [Axis], exclusions: [Entry]) -> Bool {
  axes.size > 0 and is_combination(settings, axes) and not is_ruled_out(settings, exclusions)
}

// The settings are one value of each axis, in order.
pub spec fn is_combination(settings: [Setting], axes: [Axis]) -> Bool {
  settings.size == axes.size and every i in 0..axes.size { is_from_axis(settings[i], axes[i]) }
}

// The setting has one of the axis's values, and names the file that lists it.
pub spec fn is_from_axis(setting: Setting, axis: Axis) -> Bool {
  setting.key == axis.name and any listed in axis.values {
    setting.value == listed.value and setting.source == :axis(listed.file)
  }
}

// The settings have all the values of some exclusion.
pub spec fn is_ruled_out(settings: [Setting], exclusions: [Entry]) -> Bool {
  any exclusion in exclusions {
    every key, value in exclusion.values {
      any setting in settings { setting.key == key and setting.value == value }
    }
  }
}

// The variant has axes, but all of its combinations are excluded.
pub spec fn is_switched_off(merged: Merged, variant: Int) -> Bool {
  merged.axes[variant].size > 0
    and every settings: List<Setting> { not is_wanted_in(merged, variant, settings) }
}

pub spec fn all_differ(combinations: [List<Setting>]) -> Bool {
  every i in 0..combinations.size {
    every j in 0..i { differ(combinations[i], combinations[j]) }
  }
}

// The two have different values at some position.
pub spec fn differ(a: [Setting], b: [Setting]) -> Bool {
  any k in 0..min(a.size, b.size) { a[k].value != b[k].value }
}
