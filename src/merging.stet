// Merges the matrices of several files into one.

import ./matrix { Axis, AxisValue, Matrix }
import ./problem { Problem }
import ./rules { has_just_the_names, has_just_the_values, has_no_repeats }

// Entries keep the order of `parts`, and apply to the whole matrix, whichever part they're from.
pub fn merge(parts: [Matrix]) -> Matrix fails Problem {
  claim if succeeds {
    has_no_repeats(result.axes)
      and has_just_the_names(result.axes, parts.flat_map(part => part.axes))
      and has_just_the_values(result.axes, parts.flat_map(part => part.axes))
  }

  claim if succeeds {
    result.exclusions == parts.flat_map(part => part.exclusions)
      and result.includes == parts.flat_map(part => part.includes)
  }

  axes = merge_axes(parts.flat_map(part => part.axes))
  exclusions = parts.flat_map(part => part.exclusions)

  // A misspelled axis would otherwise run the jobs that the exclusion was meant to stop.
  for exclusion in exclusions {
    for key, _ in exclusion.values {
      if not axes.any(axis => axis.name == key) {
        fail Problem.unknown_axis(exclusion: exclusion.place, key: key)
      }
    }
  }

  Matrix { axes, exclusions, includes: parts.flat_map(part => part.includes) }
}

// Joins the axes that share a name. A value that's listed again keeps its first place and file.
fn merge_axes(axes: [Axis]) -> List<Axis> {
  claim has_no_repeats(result)
  claim has_just_the_names(result, axes)
  claim has_just_the_values(result, axes)

  var by_name = Map<Text, Map<Text, AxisValue>>()
  for at, axis in axes {
    invariant every earlier in axes[..at] {
      by_name.get(earlier.name) is some(values)
        and every listed in earlier.values { values.has(listed.value) }
    }

    invariant every name, values in by_name {
      every value, kept in values {
        kept.value == value
          and any source in axes { source.name == name and source.values.has(kept) }
      }
    }

    add_new_values(edit by_name.get_or_insert(axis.name, Map()), axis)
  }

  by_name.map((name, values) => Axis { name, values: values.values() })
}

fn add_new_values(edit values: Map<Text, AxisValue>, axis: Axis) {
  claim every listed in axis.values { values.has(listed.value) }
  claim every value, _ in old values { values.has(value) }
  claim every value, kept in values {
    (old values).get(value) == kept or (kept.value == value and axis.values.has(kept))
  }

  for listed in axis.values {
    if not values.has(listed.value) { values[listed.value] = listed }
  }
}
