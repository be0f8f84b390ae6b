import ./matrix { Matrix }

// Lays out files that are named by their numbers, given what each imports and lists.
fn laid_out(imports: [List<Int>], variants: [List<Int>]) -> Layout {
  lay_out(Files {
    paths: List.filled_by(imports.size, file => "{file}"),
    matrices: List.filled(imports.size, Matrix {}),
    imports,
    variants,
  })
}

test "a project that lists no variants is one, with no file" {
  layout = laid_out([[1], []], [[], []])
  expect layout.shared_files == [1, 0] and layout.variants == [Variant { file: none, own: [] }]
}

test "lists of variants are joined in merge order, and a file keeps its first place" {
  layout = laid_out([[1], [], [], [], []], [[2, 3, 2], [4, 3], [], [], []])
  expect layout.variants.map(variant => variant.file else "") == ["4", "3", "2"]
}

test "a variant owns what it imports, less the shared files, whose order it doesn't change" {
  layout = laid_out([[1, 2], [], [], [2, 5], [5], []], [[4], [3], [], [], [], []])
  expect layout.shared_files == [1, 2, 0]
  expect layout.variants == [Variant { file: "3", own: [5, 3] }, Variant { file: "4", own: [5, 4] }]
}

test "a variant that's also shared is refused, with a file that lists it" {
  expect laid_out([[1, 2], [], []], [[], [2], []]) fails :shared_variant("2", "1")
}

test "an own file that lists variants is refused" {
  expect laid_out([[], [2], [], []], [[1], [], [3], []]) fails :nested_variants("2")

  // File 1 is shared, but only a shared file's list could make it a variant.
  expect laid_out([[1], [], []], [[2], [], [1]]) fails :nested_variants("2")
}
