// Files 1 and 0 are shared, and both variants have file 3.
fn sample_layout() -> Layout {
  Layout.new(
    List.filled(5, Matrix {}),
    [1, 0],
    [Variant { file: "a.json", own: [4, 3] }, Variant { file: "b.json", own: [3, 2] }],
  )
}

test "a variant's matrix is the shared files and then its own" {
  expect sample_layout().files_of(0) == [1, 0, 4, 3]
  expect sample_layout().files_of(1) == [1, 0, 3, 2]
}

test "among all the files, each has its first place" {
  expect sample_layout().all_files() == [1, 0, 4, 3, 2]
}

test "a file applies to each variant whose matrix has it" {
  expect List.filled_by(5, file => sample_layout().variants_with(file))
    == [[0, 1], [0, 1], [1], [0, 1], [0]]
  expect List.filled_by(5, file => sample_layout().is_own(file)) == [false, false, true, true, true]
}
