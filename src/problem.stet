// The reasons that a matrix is refused.

import ./matrix { Place }

// Why no jobs were listed.
pub type Problem =
  // A file isn't written as a matrix. The reason says where in it the mistake is.
  | malformed(file: Text, reason: Text)
  // An exclusion names a key that isn't an axis in any of the files.
  | unknown_axis(exclusion: Place, key: Text)

Problem is Shown {
  fn text(self) -> Text {
    match self {
      :malformed(file, reason) => "{file}: {reason}"
      :unknown_axis(at, key) => "{at.file}: exclude[{at.index}] names {key}, which isn't an axis"
    }
  }
}
