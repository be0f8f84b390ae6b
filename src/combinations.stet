// Works out the combinations of axis values that the exclusions leave.

import ./exclusion_index { ExclusionIndex }
import ./job { Setting }
import ./matrix { Axis, Entry }
import ./rules {
  all_differ, has_distinct_names, has_distinct_values, is_combination, is_from_axis, is_ruled_out,
  is_wanted,
}

// A value for each axis, in the order of the axes.
pub type Combination = List<Setting>

// The last axis varies fastest. A matrix with no axes has no combinations.
pub fn remaining(axes: [Axis], exclusions: [Entry]) -> List<Combination> {
  proved require has_distinct_names(axes)
  claim every combination in result { is_wanted(combination, axes, exclusions) }
  claim every wanted: Combination {
    if is_wanted(wanted, axes, exclusions) { result.has(wanted) }
  }

  claim if axes.all(axis => has_distinct_values(axis)) { all_differ(result) }

  // An exclusion with no keys would match every combination, but has no axis to be filed under.
  if axes.is_empty() or exclusions.any(exclusion => exclusion.values.is_empty()) { return [] }

  index = ExclusionIndex.new(axes, exclusions)
  var combinations: List<Combination> = [[]]
  for at in 0..axes.size {
    invariant are_beginnings(combinations, index, at)

    combinations = with_axis(combinations, index, at)
  }

  combinations
}

fn with_axis(combinations: [Combination], index: ExclusionIndex, at: Int) -> List<Combination> {
  proved require 0 <= at < index.axes.size and are_beginnings(combinations, index, at)
  claim are_beginnings(result, index, at + 1)

  var longer = List<Combination>()
  for done, combination in combinations {
    invariant every each in longer {
      is_beginning(each, index, at + 1) and combinations[..done].has(each[..at])
    }

    invariant every wanted: Combination {
      if is_wanted(wanted, index.axes, index.exclusions)
          and combinations[..done].has(wanted[..at]) {
        longer.has(wanted[..at + 1])
      }
    }

    invariant if index.axes.all(axis => has_distinct_values(axis)) { all_differ(longer) }

    longer.append(with_each_value(combination, index, at))
  }

  longer
}

// A dead end is never built, so it takes no memory and is never multiplied by later axes.
fn with_each_value(combination: [Setting], index: ExclusionIndex, at: Int) -> List<Combination> {
  proved require 0 <= at < index.axes.size and is_beginning(combination, index, at)
  claim every each in result {
    is_beginning(each, index, at + 1) and each[..at] == combination
  }

  claim every wanted: Combination {
    if is_wanted(wanted, index.axes, index.exclusions) and wanted[..at] == combination {
      result.has(wanted[..at + 1])
    }
  }

  claim if has_distinct_values(index.axes[at]) { all_differ(result) }

  axis = index.axes[at]
  var longer = List<Combination>()
  for done, listed in axis.values {
    invariant every each in longer {
      is_beginning(each, index, at + 1)
        and each[..at] == combination
        and any earlier in axis.values[..done] { earlier.value == each[at].value }
    }

    invariant every wanted: Combination {
      if is_wanted(wanted, index.axes, index.exclusions) and wanted[..at] == combination {
        every earlier in axis.values[..done] {
          if wanted[at].value == earlier.value and wanted[at].source == :axis(earlier.file) {
            longer.has(wanted[..at + 1])
          }
        }
      }
    }

    if index.is_dead_end(combination, listed.value) { continue }
    setting = Setting { key: axis.name, value: listed.value, source: :axis(listed.file) }
    longer.push(combination + [setting])
  }

  longer
}

// The settings are a value for each of the first `count` axes, and no exclusion matches them yet.
spec fn is_beginning(settings: [Setting], index: ExclusionIndex, count: Int) -> Bool {
  require 0 <= count <= index.axes.size

  is_combination(settings, index.axes[..count]) and not is_ruled_out(settings, index.exclusions)
}

// Each combination that has to run begins with one of these, and with only one.
spec fn are_beginnings(combinations: [Combination], index: ExclusionIndex, count: Int) -> Bool {
  require 0 <= count <= index.axes.size

  (every each in combinations { is_beginning(each, index, count) })
    and (every wanted: Combination {
      if is_wanted(wanted, index.axes, index.exclusions) { combinations.has(wanted[..count]) }
    })
    and if index.axes.all(axis => has_distinct_values(axis)) { all_differ(combinations) }
}
