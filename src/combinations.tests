import ./helpers { axis, entries, line_of }

fn left_by(exclusions: [Str]) -> List<Text> {
  axes = [axis("os", "linux mac"), axis("cc", "gcc clang")]
  remaining(axes, entries(exclusions)).map(combination => line_of(combination))
}

test "every combination is listed, with the last axis varying fastest" {
  expect left_by([]) == ["os=linux cc=gcc", "os=linux cc=clang", "os=mac cc=gcc", "os=mac cc=clang"]
}

test "an exclusion removes the combinations that have all of its values" {
  expect left_by(["cc=gcc os=mac"]) == ["os=linux cc=gcc", "os=linux cc=clang", "os=mac cc=clang"]
  expect left_by(["cc=gcc"]) == ["os=linux cc=clang", "os=mac cc=clang"]
  expect left_by(["os=linux", "os=mac"]).is_empty()
  expect left_by(["os=plan9 cc=gcc"]) == left_by([])
}

test "no axes make no combinations" { expect remaining([], []).is_empty() }

test "what's excluded early isn't multiplied by later axes" {
  names = List.filled_by(40, n => "flag{n}")
  axes = names.map(name => axis(name, "on off"))
  lines = names.map(name => "{name}=on")
  expect remaining(axes, entries(lines.map(line => line[..]))).size == 1
}
