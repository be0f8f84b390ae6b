// Works out the combinations of axis values that the exclusions leave.

import ./job { Setting }
import ./matrix { Axis, Entry }
import ./rules { is_combination, is_from_axis, is_ruled_out, is_wanted }

// A value for each axis, in the order of the axes.
pub type Combination = List<Setting>

// The last axis varies fastest. A matrix with no axes has no combinations.
pub fn remaining(axes: [Axis], exclusions: [Entry]) -> List<Combination> {
  claim every combination in result { is_wanted(combination, axes, exclusions) }
  claim every wanted: Combination {
    if is_wanted(wanted, axes, exclusions) { result.has(wanted) }
  }

  if axes.is_empty() { return [] }

  // Excluding after each axis means that what's already ruled out is never multiplied further.
  var combinations: List<Combination> = [[]]
  for at, axis in axes {
    invariant every combination in combinations { is_combination(combination, axes[..at]) }
    invariant at == 0
      or every combination in combinations { not is_ruled_out(combination, exclusions) }
    invariant every wanted: Combination {
      if is_wanted(wanted, axes, exclusions) { combinations.has(wanted[..at]) }
    }

    combinations = with_axis(combinations, axis)
    combinations.retain(combination => not is_excluded(combination, exclusions))
  }

  combinations
}

fn with_axis(combinations: [Combination], axis: Axis) -> List<Combination> {
  claim every each in result {
    each.size > 0
      and combinations.has(each[..each.size - 1])
      and is_from_axis(each[each.size - 1], axis)
  }

  claim every combination in combinations {
    every setting: Setting {
      if is_from_axis(setting, axis) { result.has(combination + [setting]) }
    }
  }

  var longer = List<Combination>()
  for combination in combinations {
    for listed in axis.values {
      setting = Setting { key: axis.name, value: listed.value, source: :axis(listed.file) }
      longer.push(combination + [setting])
    }
  }

  longer
}

fn is_excluded(combination: [Setting], exclusions: [Entry]) -> Bool {
  claim result == is_ruled_out(combination, exclusions)

  exclusions.any(exclusion => exclusion.values.all((key, value) => {
    combination.any(setting => setting.key == key and setting.value == value)
  }))
}
