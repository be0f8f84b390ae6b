// Merges the matrices of several files into one.

import ./matrix { Axis, AxisValue, Matrix }
import ./problem { Problem }
import ./rules {
  credits_the_first, excludes_unknown_axis, has_just_the_names, has_just_the_values, has_no_repeats,
  is_from_first, is_merged, names_unknown_axis,
}

// Entries keep the order of `parts`, and apply to the whole matrix, whichever part they're from.
pub fn merge(parts: [Matrix]) -> Matrix fails Problem {
  claim if succeeds { is_merged(result, parts) }

  // There's one reason to refuse, and the refusal names an exclusion that really has the fault.
  claim fails == excludes_unknown_axis(parts)
  claim if fails Problem(problem) {
    problem is :unknown_axis(place, key)
      and any exclusion in parts.flat_map(part => part.exclusions) {
        exclusion.place == place and names_unknown_axis(exclusion, key, parts)
      }
  }

  axes = merge_axes(parts.flat_map(part => part.axes))
  exclusions = parts.flat_map(part => part.exclusions)

  // A misspelled axis would otherwise run the jobs that the exclusion was meant to stop.
  for exclusion in exclusions {
    for key, _ in exclusion.values {
      if not axes.any(axis => axis.name == key) {
        fail Problem.unknown_axis(exclusion: exclusion.place, key: key)
      }
    }
  }

  Matrix { axes, exclusions, includes: parts.flat_map(part => part.includes) }
}

// Joins the axes that share a name. A value that's listed again keeps its first place and file.
fn merge_axes(axes: [Axis]) -> List<Axis> {
  claim has_no_repeats(result)
  claim has_just_the_names(result, axes)
  claim has_just_the_values(result, axes)
  claim credits_the_first(result, axes)

  var by_name = Map<Text, Map<Text, AxisValue>>()
  for at, axis in axes {
    invariant every earlier in axes[..at] {
      by_name.get(earlier.name) is some(values)
        and every listed in earlier.values { values.has(listed.value) }
    }

    invariant every name, values in by_name {
      every value, kept in values { kept.value == value and is_from_first(kept, name, axes) }
    }

    invariant every name, _ in by_name {
      any source in axes { source.name == name }
    }

    add_new_values(edit by_name.get_or_insert(axis.name, Map()), axis)
  }

  by_name.map((name, values) => Axis { name, values: values.values() })
}

fn add_new_values(edit values: Map<Text, AxisValue>, axis: Axis) {
  claim every listed in axis.values { values.has(listed.value) }
  claim every value, _ in old values { values.has(value) }
  claim every value, kept in values {
    if (old values).has(value) {
      (old values).get(value) == kept
    } else {
      kept.value == value and axis.values.has(kept)
    }
  }

  for listed in axis.values {
    if not values.has(listed.value) { values[listed.value] = listed }
  }
}
