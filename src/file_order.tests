test "files are merged depth first, in the order that they're imported" {
  expect merge_order([[]], 0) == [0]
  expect merge_order([[1, 2, 1], [3], [3], []], 0) == [3, 1, 2, 0]
  expect merge_order([[1, 2], [2], []], 0) == [2, 1, 0]
}

test "the first cycle that's met is named, from where the walk entered it" {
  expect merge_order([[0]], 0) fails Cycle { files: [0] }
  expect merge_order([[1, 2], [3], [3], [2, 0]], 0) fails Cycle { files: [3, 2] }
}

test "a walk from another file lists just what that one leads to" {
  expect merge_order([[1, 2], [3], [4, 3], [], []], 2) == [4, 3, 2]
  expect merge_order([[0, 1], []], 1) == [1]
}
