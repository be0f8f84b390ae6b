// Works out what each variant's jobs are made from: the combinations that its exclusions leave, and
// the includes that it can use.

import ./combinations { Combination }
import ./layout { applies_to }
import ./matrix { Entry }
import ./merging { Merged }
import ./rules {
  all_differ, files_in_any, is_axis_for, is_axis_in, is_switched_off, is_wanted_in, lacks_axis,
  usable_includes_in, usable_includes_of_file,
}

pub type Plan {
  pub readonly merged: read Merged,
  // For each variant, the combinations that its exclusions leave.
  pub readonly remaining: List<List<Combination>>,
  // For each file, the axes that its includes name and that one of its variants might lack.
  possibly_missing_axes: List<Set<Text>>,
}
  claim @remaining.size == @merged.axes.size
    and every variant in 0..@remaining.size { are_remaining(@remaining[variant], @merged, variant) }

  claim @possibly_missing_axes.size == @merged.layout.matrices.size
    and every file in 0..@possibly_missing_axes.size {
      if files_in_any(@merged.layout).has(file) {
        covers_missing_axes(@possibly_missing_axes[file], @merged, file)
      }
    }

pub fn Plan.new(merged: Merged) -> Plan {
  claim identical(result.merged, merged)

  file_count = merged.layout.matrices.size
  Plan {
    merged,
    remaining: List.filled_by(merged.axes.size, variant => remaining_in(merged, variant)),
    possibly_missing_axes: List.filled_by(
      file_count,
      file => possibly_missing_axes_of(merged, file),
    ),
  }
}

fn remaining_in(merged: Merged, variant: Int) -> List<Combination> {
  claim are_remaining(result, merged, variant)

  layout = merged.layout
  exclusions = layout.files_of(variant).flat_map(file => layout.matrices[file].exclusions)
  combinations.remaining(merged.axes[variant], exclusions)
}

// A key of the file's includes is an axis if any variant with the file has it as one. So if there's
// just one such variant, no axis can be missing.
fn possibly_missing_axes_of(merged: Merged, file: Int) -> Set<Text> {
  claim if files_in_any(merged.layout).has(file) { covers_missing_axes(result, merged, file) }

  variants = merged.layout.variants_with(file)
  if variants.size == 1 { return Set() }
  var keys = Set.of(merged.layout.matrices[file].includes.flat_map(entry => entry.values.keys()))
  prove every entry in merged.layout.matrices[file].includes {
    every key, _ in entry.values { keys.has(key) }
  }

  keys.retain(key => merged.has_axis_in_any(variants, key))
  keys
}

// Says whether the variant has each axis that the file's include names. If not, the include fits
// nothing there. Otherwise `toolset: v143` would be added as an extra key to the jobs of every
// system that has no toolsets.
pub fn Plan.has_axes_for(self, variant: Int, file: Int, entry: Entry) -> Bool {
  proved require 0 <= variant < @merged.axes.size and 0 <= file < @merged.layout.matrices.size
  claim if applies_to(@merged.layout, file, variant)
      and @merged.layout.matrices[file].includes.has(entry) {
    result == not lacks_axis(@merged.layout, variant, file, entry)
  }

  to_check = @possibly_missing_axes[file]
  entry.values.all((key, _) => not to_check.has(key) or @merged.has_axis(variant, key))
}

// Returns the includes that can fit the variant's combinations, in merge order.
pub fn Plan.collect_usable_includes(self, variant: Int) -> List<Entry> {
  proved require 0 <= variant < @merged.axes.size
  claim identical(result, usable_includes_in(@merged.layout, variant))

  files = @merged.layout.files_of(variant)
  var includes = List<Entry>()
  for at, file in files {
    invariant identical(
      includes,
      files[..at].flat_map(each => usable_includes_of_file(@merged.layout, variant, each)),
    )

    written = @merged.layout.matrices[file].includes
    usable = written.filter(entry => @has_axes_for(variant, file, entry))
    prove identical(usable, usable_includes_of_file(@merged.layout, variant, file))
    includes.append(usable)
  }

  includes
}

pub fn Plan.is_switched_off(self, variant: Int) -> Bool {
  proved require 0 <= variant < @merged.axes.size
  claim result == is_switched_off(@merged, variant)

  prove if @remaining[variant].size > 0 { is_wanted_in(@merged, variant, @remaining[variant][0]) }
  not @merged.axes[variant].is_empty() and @remaining[variant].is_empty()
}

// The combinations are just those that have to run in the variant, each once.
pub spec fn are_remaining(remaining: [Combination], merged: Merged, variant: Int) -> Bool {
  all_differ(remaining)
    and (every each in remaining { is_wanted_in(merged, variant, each) })
    and every wanted: Combination {
      if is_wanted_in(merged, variant, wanted) { remaining.has(wanted) }
    }
}

// Of the keys that the file's includes name, the set has only axes, and each that a variant lacks.
spec fn covers_missing_axes(keys: Set<Text>, merged: Merged, file: Int) -> Bool {
  every entry in merged.layout.matrices[file].includes {
    every key, _ in entry.values {
      if keys.has(key) {
        is_axis_for(merged.layout, file, key)
      } else {
        not is_axis_for(merged.layout, file, key) or every variant in 0..merged.axes.size {
          if applies_to(merged.layout, file, variant) { is_axis_in(merged.layout, variant, key) }
        }
      }
    }
  }
}
