// Works out the combinations of axis values that the exclusions leave.

import ./job { Setting }
import ./matrix { Axis, Entry }
import ./rules {
  all_differ, has_distinct_values, is_combination, is_from_axis, is_ruled_out, is_wanted,
}

// A value for each axis, in the order of the axes.
pub type Combination = List<Setting>

// The last axis varies fastest. A matrix with no axes has no combinations.
pub fn remaining(axes: [Axis], exclusions: [Entry]) -> List<Combination> {
  claim every combination in result { is_wanted(combination, axes, exclusions) }
  claim every wanted: Combination {
    if is_wanted(wanted, axes, exclusions) { result.has(wanted) }
  }

  claim if axes.all(axis => has_distinct_values(axis)) { all_differ(result) }

  if axes.is_empty() { return [] }

  // Excluding after each axis means that what's already ruled out is never multiplied further.
  var combinations: List<Combination> = [[]]
  for at, axis in axes {
    invariant every combination in combinations { is_combination(combination, axes[..at]) }
    invariant every wanted: Combination {
      if is_wanted(wanted, axes, exclusions) { combinations.has(wanted[..at]) }
    }

    // Looking ahead only pays before an axis that multiplies the combinations.
    if axis.values.size > 1 {
      drop_dead_ends(edit combinations, axes[at + 1..], exclusions)
    }

    combinations = with_axis(combinations, axis)
    prove every wanted: Combination {
      if is_wanted(wanted, axes, exclusions) { combinations.has(wanted[..at + 1]) }
    }

    combinations.retain(combination => not is_excluded(combination, exclusions))
  }

  combinations
}

// Drops each partial combination for which every value of some later axis is excluded. Otherwise it
// would be multiplied by all the axes in between, only to be thrown away.
fn drop_dead_ends(edit combinations: List<Combination>, later: [Axis], exclusions: [Entry]) {
  claim every each in combinations { (old combinations).has(each) }
  claim if all_differ(old combinations) { all_differ(combinations) }
  claim every each in old combinations {
    if can_be_completed(each, later, exclusions) { combinations.has(each) }
  }

  for axis in later {
    invariant every each in old combinations {
      if can_be_completed(each, later, exclusions) { combinations.has(each) }
    }

    naming = exclusions.filter(exclusion => exclusion.values.has(axis.name))
    combinations.retain(combination => not is_dead_end(combination, axis, naming))
  }
}

fn is_dead_end(combination: [Setting], axis: Axis, exclusions: [Entry]) -> Bool {
  claim every whole: Combination {
    if result and combination.is_prefix_of(whole) and has_value_of(whole, axis) {
      is_ruled_out(whole, exclusions)
    }
  }

  axis.values.all(listed => exclusions.any(exclusion => exclusion.values.all((key, value) => {
    if key == axis.name { value == listed.value } else { has_setting(combination, key, value) }
  })))
}

// The combination begins one that has a value of each later axis, and isn't excluded.
spec fn can_be_completed(combination: [Setting], later: [Axis], exclusions: [Entry]) -> Bool {
  any whole: Combination {
    combination.is_prefix_of(whole)
      and not is_ruled_out(whole, exclusions)
      and every axis in later { has_value_of(whole, axis) }
  }
}

spec fn has_value_of(settings: [Setting], axis: Axis) -> Bool {
  any setting in settings { is_from_axis(setting, axis) }
}

fn with_axis(combinations: [Combination], axis: Axis) -> List<Combination> {
  claim every each in result { is_extension(each, combinations, axis) }
  claim every combination in combinations {
    every setting: Setting {
      if is_from_axis(setting, axis) { result.has(combination + [setting]) }
    }
  }

  claim if has_distinct_values(axis) and all_differ(combinations) { all_differ(result) }

  var longer = List<Combination>()
  for at, combination in combinations {
    invariant every each in longer { is_extension(each, combinations[..at], axis) }

    longer.append(with_each_value(combination, axis))
  }

  longer
}

fn with_each_value(combination: [Setting], axis: Axis) -> List<Combination> {
  claim every each in result {
    each.size == combination.size + 1
      and combination.is_prefix_of(each)
      and is_from_axis(each[combination.size], axis)
  }

  claim every setting: Setting {
    if is_from_axis(setting, axis) { result.has(combination + [setting]) }
  }

  claim if has_distinct_values(axis) { all_differ(result) }

  axis.values.map(
    listed => combination
      + [Setting { key: axis.name, value: listed.value, source: :axis(listed.file) }]
  )
}

// `longer` is one of the combinations, with a value of the axis added.
spec fn is_extension(longer: [Setting], combinations: [Combination], axis: Axis) -> Bool {
  longer.size > 0
    and combinations.has(longer[..longer.size - 1])
    and is_from_axis(longer[longer.size - 1], axis)
}

fn is_excluded(combination: [Setting], exclusions: [Entry]) -> Bool {
  claim result == is_ruled_out(combination, exclusions)

  exclusions.any(exclusion => exclusion.values.all((key, value) => {
    has_setting(combination, key, value)
  }))
}

fn has_setting(combination: [Setting], key: Str, value: Str) -> Bool {
  combination.any(setting => setting.key == key and setting.value == value)
}
