// The reasons that a matrix is refused.

// Why no jobs were listed.
pub type Problem =
  // A file isn't written as a matrix. The reason says where in it the mistake is.
  | malformed(file: Text, reason: Text)

Problem is Shown {
  fn text(self) -> Text {
    match self {
      :malformed(file, reason) => "{file}: {reason}"
    }
  }
}
