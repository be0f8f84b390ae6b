import ./fragment
import ./matrix { Place }

fn merged(first: Str, second: Str) -> Matrix {
  merge([fragment.parse("a.json", first).matrix, fragment.parse("b.json", second).matrix])
}

test "an axis in two files has the values of both, each once, from the first file to list it" {
  matrix =
    merged(`{"axes": {"os": ["mac", "mac"]}}`, `{"axes": {"cc": [13], "os": ["bsd", "mac"]}}`)
  expect matrix.axes == [
    Axis {
      name: "os",
      values: [
        AxisValue { value: "mac", file: "a.json" },
        AxisValue { value: "bsd", file: "b.json" },
      ],
    },
    Axis { name: "cc", values: [AxisValue { value: "13", file: "b.json" }] },
  ]
}

test "entries keep their order and their places" {
  matrix = merged(`{"include": [{"x": 1}, {"x": 2}]}`, `{"include": [{"x": 3}]}`)
  expect matrix.includes.map(entry => "{entry.place.file} {entry.place.index}")
    == ["a.json 0", "a.json 1", "b.json 0"]
}

test "an exclusion may name another file's axis, and a value that no file lists" {
  expect merged(`{"exclude": [{"os": "bsd"}]}`, `{"axes": {"os": ["mac"]}}`).exclusions.size == 1
}

test "an exclusion of something that isn't an axis is refused, even if an include adds it" {
  expect merged(
    `{"axes": {"os": ["mac"]}, "include": [{"slow": true}]}`,
    `{"exclude": [{"os": "mac"}, {"os": "mac", "slow": true}]}`,
  ) fails :unknown_axis(Place { file: "b.json", index: 1 }, "slow")
}
