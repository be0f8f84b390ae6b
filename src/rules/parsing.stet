// What a parsed file has to be like.

part of rules

// Each axis has a value, and each value is credited to `file`.
pub spec fn are_listed_in(axes: [Axis], file: Str) -> Bool {
  every axis in axes {
    axis.values.size > 0 and every each in axis.values { each.file == file }
  }
}

// Each entry has a key, and its place is its position in `file`.
pub spec fn are_placed_in(entries: [Entry], file: Str) -> Bool {
  every at, entry in entries {
    entry.values.size > 0 and entry.place.file == file and entry.place.index == at
  }
}
