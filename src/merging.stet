// Merges the matrices of several files into one.

import ./matrix { Axis, AxisValue, Matrix }
import ./problem { Problem }

// Entries keep the order of `parts`, and apply to the whole matrix, whichever part they're from.
pub fn merge(parts: [Matrix]) -> Matrix fails Problem {
  axes = merge_axes(parts.flat_map(part => part.axes))
  exclusions = parts.flat_map(part => part.exclusions)

  // A misspelled axis would otherwise run the jobs that the exclusion was meant to stop.
  for exclusion in exclusions {
    for key, _ in exclusion.values {
      if not axes.any(axis => axis.name == key) {
        fail Problem.unknown_axis(exclusion: exclusion.place, key: key)
      }
    }
  }

  Matrix { axes, exclusions, includes: parts.flat_map(part => part.includes) }
}

// Joins the axes that share a name. A value that's listed again keeps its first place and file.
fn merge_axes(axes: [Axis]) -> List<Axis> {
  var by_name = Map<Text, Map<Text, AxisValue>>()
  for axis in axes {
    edit values = by_name.get_or_insert(axis.name, Map())
    for listed in axis.values {
      if not values.has(listed.value) { values[listed.value] = listed }
    }
  }

  by_name.map((name, values) => Axis { name, values: values.values() })
}
