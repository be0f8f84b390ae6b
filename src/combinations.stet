// Works out the combinations of axis values that the exclusions leave.

import ./job { Setting }
import ./matrix { Axis, Entry }
import ./rules {
  all_differ, has_distinct_values, is_combination, is_from_axis, is_ruled_out, is_wanted,
}

// A value for each axis, in the order of the axes.
pub type Combination = List<Setting>

// The last axis varies fastest. A matrix with no axes has no combinations.
pub fn remaining(axes: [Axis], exclusions: [Entry]) -> List<Combination> {
  claim every combination in result { is_wanted(combination, axes, exclusions) }
  claim every wanted: Combination {
    if is_wanted(wanted, axes, exclusions) { result.has(wanted) }
  }

  claim if axes.all(axis => has_distinct_values(axis)) { all_differ(result) }

  if axes.is_empty() { return [] }

  // Excluding after each axis means that what's already ruled out is never multiplied further.
  var combinations: List<Combination> = [[]]
  for at, axis in axes {
    invariant every combination in combinations { is_combination(combination, axes[..at]) }
    invariant every wanted: Combination {
      if is_wanted(wanted, axes, exclusions) { combinations.has(wanted[..at]) }
    }

    combinations = with_axis(combinations, axis)
    combinations.retain(combination => not is_excluded(combination, exclusions))
  }

  combinations
}

fn with_axis(combinations: [Combination], axis: Axis) -> List<Combination> {
  claim every each in result { is_extension(each, combinations, axis) }
  claim every combination in combinations {
    every setting: Setting {
      if is_from_axis(setting, axis) { result.has(combination + [setting]) }
    }
  }

  claim if has_distinct_values(axis) and all_differ(combinations) { all_differ(result) }

  var longer = List<Combination>()
  for at, combination in combinations {
    invariant every each in longer { is_extension(each, combinations[..at], axis) }

    longer.append(with_each_value(combination, axis))
  }

  longer
}

fn with_each_value(combination: [Setting], axis: Axis) -> List<Combination> {
  claim every each in result {
    each.size == combination.size + 1
      and combination.is_prefix_of(each)
      and is_from_axis(each[combination.size], axis)
  }

  claim every setting: Setting {
    if is_from_axis(setting, axis) { result.has(combination + [setting]) }
  }

  claim if has_distinct_values(axis) { all_differ(result) }

  axis.values.map(
    listed => combination
      + [Setting { key: axis.name, value: listed.value, source: :axis(listed.file) }]
  )
}

// `longer` is one of the combinations, with a value of the axis added.
spec fn is_extension(longer: [Setting], combinations: [Combination], axis: Axis) -> Bool {
  longer.size > 0
    and combinations.has(longer[..longer.size - 1])
    and is_from_axis(longer[longer.size - 1], axis)
}

fn is_excluded(combination: [Setting], exclusions: [Entry]) -> Bool {
  claim result == is_ruled_out(combination, exclusions)

  exclusions.any(exclusion => exclusion.values.all((key, value) => {
    combination.any(setting => setting.key == key and setting.value == value)
  }))
}
