// Finds the exclusions that matter to a value, so that a combination isn't tried against them all.

import ./job { Setting }
import ./matrix { Axis, Entry }
import ./rules { has_distinct_names, is_combination, is_from_axis, is_ruled_out, lists }

// An exclusion can't match until the last of its axes has a value, so it's filed under that value.
// One with a key or a value that the axes lack can never match, and is left out.
pub type ExclusionIndex {
  pub readonly axes: [Axis],
  pub readonly exclusions: [Entry],
  positions: Map<Text, Int>,
  // For each axis, a group for each of its values.
  groups: List<Map<Text, Group>>,
  // The axes with an exclusion under every value. No other can be left without a value.
  closable: List<Int>,
}
  claim are_positions(@positions, @axes)
  claim are_filed(@groups, @axes, @exclusions)
  claim every at in @closable { 0 <= at < @axes.size }

// The numbers of the exclusions that end with one value.
data Group {
  // Those that name nothing else.
  lone: List<Int> = [],
  // There may be thousands of others, so each is found by the position and value of one more of its
  // axes, which is its anchor.
  anchored: Map<Int, Map<Text, List<Int>>> = Map(),
}

// A partial combination, a value for its next axis, and a value for that axis or a later one.
data Trial { combination: [Setting], next: Str, at: Int, value: Str }

fn Trial.value_of(self, position: Int) -> Str? {
  if position == @at { return @value }
  if position == @combination.size { return @next }
  if 0 <= position < @combination.size { @combination[position].value } else { none }
}

pub fn ExclusionIndex.new(axes: [Axis], exclusions: [Entry]) -> ExclusionIndex {
  proved require has_distinct_names(axes)
  claim identical(result.axes, axes) and identical(result.exclusions, exclusions)

  var positions = Map<Text, Int>()
  for at, axis in axes {
    invariant are_positions(positions, axes[..at])

    positions[axis.name] = at
  }

  var groups = axes.map(axis => Map.of(axis.values, listed => (listed.value, Group {})))
  for number, exclusion in exclusions {
    invariant are_filed(groups, axes, exclusions[..number])

    can_match =
      exclusion.values.all((key, value) => positions.get(key) is some(at) and groups[at].has(value))
    if not can_match { continue }
    named = exclusion.values.map((key, _) => positions.get(key) else panic("each key is an axis"))
    last = named.max() else continue

    // The longer the anchor's axis is, the fewer exclusions share one of its values.
    anchor = named.filter(at => at != last).max_by(at => axes[at].values.size)
    edit group = groups[last].get_or_insert(value_for(exclusion, axes[last]), Group {})
    if anchor is some(at) {
      edit by_value = group.anchored.get_or_insert(at, Map())
      by_value.get_or_insert(value_for(exclusion, axes[at]), []).push(number)
    } else {
      group.lone.push(number)
    }

    // Without this step, the invariant takes a long search.
    prove is_in_group(group, number, exclusion, axes)
  }

  var closable = List<Int>()
  for at, by_value in groups {
    if by_value.all((_, group) => group.lone.size + group.anchored.size > 0) { closable.push(at) }
  }

  ExclusionIndex { axes, exclusions, positions, groups, closable }
}

fn value_for(exclusion: Entry, axis: Axis) -> Str {
  exclusion.values.get(axis.name) else panic("the exclusion names the axis")
}

// Says whether a partial combination leads nowhere if its next axis has the value `next`. That's so
// if it's then excluded, or if every value of some later axis is.
pub fn ExclusionIndex.is_dead_end(self, combination: [Setting], next: Str) -> Bool {
  proved require combination.size < @axes.size

  // Nothing that has to run begins this way.
  claim every whole: List<Setting> {
    if result and continues(whole, combination, next, @axes) { is_ruled_out(whole, @exclusions) }
  }

  // No exclusion that the value completes is missed.
  claim every setting: Setting {
    if is_combination(combination, @axes[..combination.size])
        and is_from_axis(setting, @axes[combination.size])
        and setting.value == next
        and is_ruled_out(combination + [setting], @exclusions) {
      result or is_ruled_out(combination, @exclusions)
    }
  }

  @excludes(Trial { combination, next, at: combination.size, value: next }) or @closable.any(at => {
    at > combination.size and @axes[at].values.all(listed => {
      @excludes(Trial { combination, next, at, value: listed.value })
    })
  })
}

// Says whether the trial has all the values of an exclusion that ends with its last.
fn ExclusionIndex.excludes(self, trial: Trial) -> Bool {
  group = @groups[trial.at].get(trial.value) else return false
  @any_matches(group.lone, trial) or group.anchored.any((anchor, by_value) => {
    trial.value_of(anchor) is some(value)
      and by_value.get(value) is some(numbers)
      and @any_matches(numbers, trial)
  })
}

fn ExclusionIndex.any_matches(self, numbers: [Int], trial: Trial) -> Bool {
  numbers.any(number => @exclusions[number].values.all((key, value) => {
    @positions.get(key) is some(at) and trial.value_of(at) == value
  }))
}

// `whole` has a value of every axis, and begins with the combination and then `next`.
spec fn continues(whole: [Setting], combination: [Setting], next: Str, axes: [Axis]) -> Bool {
  is_combination(whole, axes)
    and combination.is_prefix_of(whole)
    and combination.size < whole.size
    and whole[combination.size].value == next
}

spec fn are_positions(positions: Map<Text, Int>, axes: [Axis]) -> Bool {
  (every at, axis in axes { positions.get(axis.name) == at })
    and every name, at in positions { 0 <= at < axes.size and axes[at].name == name }
}

// The axes have all of the exclusion's keys and values, and this is the last one that it names.
spec fn ends_at(exclusion: Entry, axes: [Axis], last: Int) -> Bool {
  0 <= last < axes.size
    and exclusion.values.has(axes[last].name)
    and every key, value in exclusion.values {
      any at in 0..=last { lists(axes[at], key, value) }
    }
}

spec fn is_in_group(group: Group, number: Int, exclusion: Entry, axes: [Axis]) -> Bool {
  group.lone.has(number) or any anchor in 0..axes.size {
    exclusion.values.get(axes[anchor].name) is some(value)
      and group.anchored.get(anchor) is some(by_value)
      and by_value.get(value) is some(numbers)
      and numbers.has(number)
  }
}

// Each value has a group, and each exclusion that can match is in that of its last value.
spec fn are_filed(groups: [Map<Text, Group>], axes: [Axis], exclusions: [Entry]) -> Bool {
  groups.size == axes.size
    and (every at, axis in axes {
      every listed in axis.values { groups[at].has(listed.value) }
    })
    and every number, exclusion in exclusions {
      every last in 0..axes.size {
        if ends_at(exclusion, axes, last) {
          exclusion.values.get(axes[last].name) is some(value)
            and groups[last].get(value) is some(group)
            and is_in_group(group, number, exclusion, axes)
        }
      }
    }
}
