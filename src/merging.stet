// Merges the files of each variant into its matrix.

import ./layout { Layout }
import ./matrix { Axis, AxisValue }
import ./problem { Problem }
import ./rules {
  are_merged, are_variants_with, credits_the_first, excludes_unknown_axis, files_in_any,
  has_just_the_names, has_just_the_values, has_no_repeats, is_axis_for, is_axis_in, is_from_first,
  names_unknown_axis,
}

// The files, and the axes of each variant. Entries stay in their files, since a shared one would
// otherwise be held once for each variant.
pub type Merged {
  pub readonly layout: Layout,
  pub readonly axes: List<List<Axis>>,
  axis_names: List<Set<Text>>,
}
  claim are_merged(@axes, @layout)
  claim @axis_names.size == @axes.size and every variant in 0..@axes.size {
    every key: Text {
      @axis_names[variant].has(key) == is_axis_in(@layout, variant, key)
    }
  }

pub fn merge(take layout: Layout) -> Merged fails Problem {
  claim if succeeds { identical(result.layout, old layout) }

  // There's one reason to refuse, and the refusal names an exclusion that really has the fault.
  claim fails == excludes_unknown_axis(old layout)
  claim if fails Problem(problem) {
    problem is :unknown_axis(place, key) and names_unknown_axis(old layout, place, key)
  }

  axes = List.filled_by(layout.variants.size, variant => {
    merge_axes(layout.files_of(variant).flat_map(file => layout.matrices[file].axes))
  })

  axis_names = axes.map(each => Set.of(each.map(axis => axis.name)))
  merged = Merged { layout, axes, axis_names }

  for file in merged.layout.all_files() { merged.check_exclusions(file) }
  merged
}

// A misspelled axis would otherwise run the jobs that the exclusion was meant to stop.
fn Merged.check_exclusions(self, file: Int) fails Problem {
  proved require files_in_any(@layout).has(file)
  claim fails == any exclusion in @layout.matrices[file].exclusions {
    any key, _ in exclusion.values { not is_axis_for(@layout, file, key) }
  }

  claim if fails Problem(problem) {
    problem is :unknown_axis(place, key) and names_unknown_axis(@layout, place, key)
  }

  variants = @layout.variants_with(file)
  for exclusion in @layout.matrices[file].exclusions {
    for key, _ in exclusion.values {
      if not @has_axis_in_any(variants, key) {
        fail Problem.unknown_axis(exclusion: exclusion.place, key: key)
      }
    }
  }
}

pub fn Merged.has_axis_in_any(self, variants: [Int], key: Str) -> Bool {
  claim every file in 0..@layout.matrices.size {
    if are_variants_with(variants, @layout, file) { result == is_axis_for(@layout, file, key) }
  }

  variants.any(variant => @has_axis(variant, key))
}

pub fn Merged.has_axis(self, variant: Int, key: Str) -> Bool {
  claim result == is_axis_in(@layout, variant, key)

  @axis_names[variant].has(key)
}

// Joins the axes that share a name. A value that's listed again keeps its first place and file.
fn merge_axes(axes: [Axis]) -> List<Axis> {
  claim has_no_repeats(result)
  claim has_just_the_names(result, axes)
  claim has_just_the_values(result, axes)
  claim credits_the_first(result, axes)

  var by_name = Map<Text, Map<Text, AxisValue>>()
  for at, axis in axes {
    invariant every earlier in axes[..at] {
      by_name.get(earlier.name) is some(values)
        and every listed in earlier.values { values.has(listed.value) }
    }

    invariant every name, values in by_name {
      every value, kept in values { kept.value == value and is_from_first(kept, name, axes) }
    }

    invariant every name, _ in by_name {
      any source in axes { source.name == name }
    }

    add_new_values(edit by_name.get_or_insert(axis.name, Map()), axis)
  }

  by_name.map((name, values) => Axis { name, values: values.values() })
}

fn add_new_values(edit values: Map<Text, AxisValue>, axis: Axis) {
  claim every listed in axis.values { values.has(listed.value) }
  claim every value, _ in old values { values.has(value) }
  claim every value, kept in values {
    if (old values).has(value) {
      (old values).get(value) == kept
    } else {
      kept.value == value and axis.values.has(kept)
    }
  }

  for listed in axis.values {
    if not values.has(listed.value) { values[listed.value] = listed }
  }
}
