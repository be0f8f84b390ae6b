// Works out the combinations of axis values that the exclusions leave.

import ./job { Setting }
import ./matrix { Axis, Entry }

// A value for each axis, in the order of the axes.
pub type Combination = List<Setting>

// The last axis varies fastest. A matrix with no axes has no combinations.
pub fn remaining(axes: [Axis], exclusions: [Entry]) -> List<Combination> {
  if axes.is_empty() { return [] }

  // Excluding after each axis means that what's already ruled out is never multiplied further.
  var combinations: List<Combination> = [[]]
  for axis in axes {
    combinations = with_axis(combinations, axis)
    combinations.retain(combination => not is_excluded(combination, exclusions))
  }

  combinations
}

fn with_axis(combinations: [Combination], axis: Axis) -> List<Combination> {
  var longer = List<Combination>()
  for combination in combinations {
    for listed in axis.values {
      setting = Setting { key: axis.name, value: listed.value, source: :axis(listed.file) }
      longer.push(combination + [setting])
    }
  }

  longer
}

fn is_excluded(combination: [Setting], exclusions: [Entry]) -> Bool {
  exclusions.any(exclusion => exclusion.values.all((key, value) => {
    combination.any(setting => setting.key == key and setting.value == value)
  }))
}
