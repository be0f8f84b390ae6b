import tasks
import ./helpers { axis, entries, line_of }

fn left_by(exclusions: [Str]) -> List<Text> {
  axes = [axis("os", "linux mac"), axis("cc", "gcc clang")]
  remaining(axes, entries(exclusions)).map(combination => line_of(combination))
}

test "every combination is listed, with the last axis varying fastest" {
  expect left_by([]) == ["os=linux cc=gcc", "os=linux cc=clang", "os=mac cc=gcc", "os=mac cc=clang"]
}

test "an exclusion removes the combinations that have all of its values" {
  expect left_by(["cc=gcc os=mac"]) == ["os=linux cc=gcc", "os=linux cc=clang", "os=mac cc=clang"]
  expect left_by(["cc=gcc"]) == ["os=linux cc=clang", "os=mac cc=clang"]
  expect left_by(["os=linux", "os=mac"]).is_empty()
  expect left_by(["os=plan9 cc=gcc"]) == left_by([])
}

test "no axes make no combinations" { expect remaining([], []).is_empty() }

test "what's excluded early isn't multiplied by later axes" {
  names = List.filled_by(40, n => "flag{n}")
  axes = names.map(name => axis(name, "on off"))
  lines = names.map(name => "{name}=on")
  expect remaining(axes, entries(lines.map(line => line[..]))).size == 1
}

type Flag = Int where 0 <= it < 32
type FlagCount = Int where 0 <= it <= 32

// Of 32 flags, each mode may turn on the two that are drawn for it. So there are 16 combinations at
// most, among billions that are excluded.
test "what one axis rules out takes no memory, wherever that axis is" (
  allowed: [[Flag; 2]; 4],
  flags_before: FlagCount,
) {
  var axes = List.filled_by(32, flag => axis("flag{flag}", "off on"))
  axes.insert(flags_before, axis("mode", "0 1 2 3"))

  var lines = List<Text>(), expected = 0
  for mode, flags in allowed {
    var count = 1
    for flag in 0..32 {
      if flags.has(flag) { count *= 2 } else { lines.push("mode={mode} flag{flag}=on") }
    }

    expected += count
  }

  exclusions = entries(lines.map(line => line[..]))
  limits = tasks.Limits { memory: 4 << 20 }
  expect tasks.isolated(limits: limits, () => remaining(axes, exclusions).size) == expected
}
