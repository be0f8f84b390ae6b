// Which combinations an include fits, and which includes fit none.

part of rules

// The includes that can fit the variant's combinations, in merge order.
pub spec fn usable_includes_in(layout: Layout, variant: Int) -> [Entry] {
  require 0 <= variant < layout.variants.size
  claim every entry in result {
    any file in files_in(layout, variant) { layout.matrices[file].includes.has(entry) }
  }

  files_in(layout, variant).flat_map(file => usable_includes_of_file(layout, variant, file))
}

pub spec fn usable_includes_of_file(layout: Layout, variant: Int, file: Int) -> [Entry] {
  require 0 <= variant < layout.variants.size
  require 0 <= file < layout.matrices.size
  claim every entry in result { layout.matrices[file].includes.has(entry) }

  layout.matrices[file].includes.filter(entry => not lacks_axis(layout, variant, file, entry))
}

pub spec fn fitting(includes: [Entry], combination: [Setting]) -> [Entry] {
  includes.filter(entry => not would_overwrite(entry, combination))
}

// Applying the entry would change one of the combination's values.
pub spec fn would_overwrite(entry: Entry, combination: [Setting]) -> Bool {
  any setting in combination {
    entry.values.get(setting.key) is some(value) and value != setting.value
  }
}

// The file's entry fits no combination that has to run, in any variant that it applies to.
pub spec fn fits_nothing(merged: Merged, file: Int, entry: Entry) -> Bool {
  every variant in 0..merged.axes.size {
    if applies_to(merged.layout, file, variant)
        and not lacks_axis(merged.layout, variant, file, entry) {
      every wanted: List<Setting> {
        if is_wanted_in(merged, variant, wanted) { would_overwrite(entry, wanted) }
      }
    }
  }
}

// It's an own file, and every variant that has it is switched off.
pub spec fn is_idle(merged: Merged, file: Int) -> Bool {
  merged.layout.own_files.has(file) and every variant in 0..merged.axes.size {
    if applies_to(merged.layout, file, variant) { is_switched_off(merged, variant) }
  }
}

// The includes that are standalone jobs, in order, each with its file.
pub spec fn unfitted_in(merged: Merged) -> [(Int, Entry)] {
  claim every (file, entry) in result {
    files_in_any(merged.layout).has(file) and unfitted_of(merged, file).has(entry)
  }

  files_in_any(merged.layout).flat_map(file => unfitted_with_file(merged, file))
}

pub spec fn unfitted_with_file(merged: Merged, file: Int) -> [(Int, Entry)] {
  require 0 <= file < merged.layout.matrices.size

  unfitted_of(merged, file).map(entry => (file, entry))
}

pub spec fn unfitted_of(merged: Merged, file: Int) -> [Entry] {
  require 0 <= file < merged.layout.matrices.size
  claim every entry in result { merged.layout.matrices[file].includes.has(entry) }

  if is_idle(merged, file) { return [] }
  merged.layout.matrices[file].includes.filter(entry => fits_nothing(merged, file, entry))
}
