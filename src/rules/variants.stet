// What a variant's files hold, and which variants a file's entries apply to.

part of rules

// The files of a variant's matrix: the shared ones, and then its own.
pub spec fn files_in(layout: Layout, variant: Int) -> [Int] {
  require 0 <= variant < layout.variants.size
  claim every file in result { 0 <= file < layout.matrices.size }

  layout.shared_files + layout.variants[variant].own
}

pub spec fn files_in_any(layout: Layout) -> [Int] {
  claim every file in result { 0 <= file < layout.matrices.size }

  layout.shared_files + layout.own_files
}

pub spec fn axes_in(layout: Layout, variant: Int) -> [Axis] {
  require 0 <= variant < layout.variants.size
  claim every axis in result {
    any file in files_in(layout, variant) { layout.matrices[file].axes.has(axis) }
  }

  files_in(layout, variant).flat_map(file => layout.matrices[file].axes)
}

pub spec fn exclusions_in(layout: Layout, variant: Int) -> [Entry] {
  require 0 <= variant < layout.variants.size
  claim every entry in result {
    any file in files_in(layout, variant) { layout.matrices[file].exclusions.has(entry) }
  }

  files_in(layout, variant).flat_map(file => layout.matrices[file].exclusions)
}

// The variants that have the file.
pub spec fn are_variants_with(variants: [Int], layout: Layout, file: Int) -> Bool {
  every variant: Int { variants.has(variant) == applies_to(layout, file, variant) }
}

pub spec fn is_axis_in(layout: Layout, variant: Int, key: Str) -> Bool {
  require 0 <= variant < layout.variants.size

  axes_in(layout, variant).any(axis => axis.name == key)
}

// For the file's entries, the key is an axis.
pub spec fn is_axis_for(layout: Layout, file: Int, key: Str) -> Bool {
  opaque
  any variant in 0..layout.variants.size {
    applies_to(layout, file, variant) and is_axis_in(layout, variant, key)
  }
}

// The file's entry names an axis that this variant doesn't have.
pub spec fn lacks_axis(layout: Layout, variant: Int, file: Int, entry: Entry) -> Bool {
  require 0 <= variant < layout.variants.size

  any key, _ in entry.values {
    is_axis_for(layout, file, key) and not is_axis_in(layout, variant, key)
  }
}
