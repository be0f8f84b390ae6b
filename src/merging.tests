import ./fragment
import ./helpers { axis, entries, with_variants, without_variants }
import ./matrix { Matrix, Place }

fn merged(first: Str, second: Str) -> Merged {
  merge(without_variants([
    fragment.parse("a.json", first).matrix,
    fragment.parse("b.json", second).matrix,
  ]))
}

test "an axis in two files has the values of both, each once, from the first file to list it" {
  matrix =
    merged(`{"axes": {"os": ["mac", "mac"]}}`, `{"axes": {"cc": [13], "os": ["bsd", "mac"]}}`)
  expect matrix.axes[0] == [
    Axis {
      name: "os",
      values: [
        AxisValue { value: "mac", file: "a.json" },
        AxisValue { value: "bsd", file: "b.json" },
      ],
    },
    Axis { name: "cc", values: [AxisValue { value: "13", file: "b.json" }] },
  ]
}

test "an exclusion may name another file's axis, and a value that no file lists" {
  layout = merged(`{"exclude": [{"os": "bsd"}]}`, `{"axes": {"os": ["mac"]}}`).layout
  expect layout.files_of(0).sum(file => layout.matrices[file].exclusions.size) == 1
}

test "an exclusion of something that isn't an axis is refused, even if an include adds it" {
  expect merged(
    `{"axes": {"os": ["mac"]}, "include": [{"slow": true}]}`,
    `{"exclude": [{"os": "mac"}, {"os": "mac", "slow": true}]}`,
  ) fails :unknown_axis(Place { file: "b.json", index: 1 }, "slow")
}

// A shared file, and one own file for each of two variants, with these exclusions.
fn two_systems(everywhere: [Text], on_linux: [Text]) -> Merged {
  merge(
    with_variants(
      [
        Matrix { axes: [axis("build", "debug")], exclusions: entries(everywhere) },
        Matrix { axes: [axis("cc", "gcc"), axis("build", "fast")], exclusions: entries(on_linux) },
        Matrix { axes: [axis("toolset", "v143")] },
      ],
      [[1], [2]],
    )
  )
}

test "a variant has the shared axes and then its own, and no other variant's" {
  expect two_systems([], []).axes == [
    [axis("build", "debug fast"), axis("cc", "gcc")],
    [axis("build", "debug"), axis("toolset", "v143")],
  ]
}

test "each key of an exclusion has to be an axis in some variant that it applies to" {
  expect two_systems(["toolset=v143", "cc=gcc toolset=v143"], ["build=debug cc=gcc"]) succeeds
  expect two_systems([], ["toolset=v143"]) fails :unknown_axis(_, "toolset")
  expect two_systems(["sdk=11"], ["toolset=v143"]) fails :unknown_axis(_, "sdk")
}
