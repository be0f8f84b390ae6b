import tasks
import ./helpers { axis, entries, line_of }

fn left_by(exclusions: [Text]) -> List<Text> {
  axes = [axis("os", "linux mac"), axis("cc", "gcc clang")]
  remaining(axes, entries(exclusions)).map(combination => line_of(combination))
}

test "every combination is listed, with the last axis varying fastest" {
  expect left_by([]) == ["os=linux cc=gcc", "os=linux cc=clang", "os=mac cc=gcc", "os=mac cc=clang"]
}

test "an exclusion removes the combinations that have all of its values" {
  expect left_by(["cc=gcc os=mac"]) == ["os=linux cc=gcc", "os=linux cc=clang", "os=mac cc=clang"]
  expect left_by(["cc=gcc"]) == ["os=linux cc=clang", "os=mac cc=clang"]
  expect left_by(["os=linux", "os=mac"]).is_empty()
  expect left_by(["os=plan9 cc=gcc"]) == left_by([])
}

test "no axes make no combinations" { expect remaining([], []).is_empty() }

test "what's excluded early isn't multiplied by later axes" {
  names = List.filled_by(40, n => "flag{n}")
  axes = names.map(name => axis(name, "on off"))
  lines = names.map(name => "{name}=on")
  expect remaining(axes, entries(lines)).size == 1
}

type Flag = Int where 0 <= it < 32
type FlagCount = Int where 0 <= it <= 32

// Of 32 flags, each mode may turn on the two that are drawn for it. So there are 16 combinations at
// most, among billions that are excluded.
test "what one axis rules out takes no memory, wherever that axis is" (
  allowed: [[Flag; 2]; 4],
  flags_before: FlagCount,
) {
  var axes = List.filled_by(32, flag => axis("flag{flag}", "off on"))
  axes.insert(flags_before, axis("mode", "0 1 2 3"))

  var lines = List<Text>(), expected = 0
  for mode, flags in allowed {
    var count = 1
    for flag in 0..32 {
      if flags.has(flag) { count *= 2 } else { lines.push("mode={mode} flag{flag}=on") }
    }

    expected += count
  }

  exclusions = entries(lines)
  limits = tasks.Limits { memory: 4 << 20 }
  expect tasks.isolated(limits: limits, () => remaining(axes, exclusions).size) == expected
}

type Package = Int where 0 <= it < 200
type Position = Int where 0 <= it < 5

// Each build keeps two packages at most, so there are 400 combinations at most, among 40,000. If
// the exclusions also name `os`, it's that axis which rules the others out when it comes later.
test "an axis that keeps a few of its many values takes memory for just those, wherever it is" (
  kept: [[Package; 2]; 2],
  names_os: Bool,
  package_at: Position,
  os_at: Position,
) {
  digits = "0 1 2 3 4 5 6 7 8 9"
  var axes: List<Axis> = [axis("a", digits), axis("b", digits), axis("build", "0 1")]
  axes.insert(min(os_at, 3), axis("os", "linux"))
  axes.insert(package_at, axis("package", List.filled_by(200, n => "{n}").join(" ")))

  // README.md leaves out what only two later axes rule out together.
  are_both_later = axes[package_at..].count(axis => axis.name is "build" | "os") == 2
  os = if names_os and not are_both_later { "os=linux" } else { "" }
  var lines = List<Text>(), expected = 0
  for build, packages in kept {
    for n in 0..200 {
      if packages.has(n) { expected += 100 } else { lines.push("build={build} package={n} {os}") }
    }
  }

  exclusions = entries(lines)
  limits = tasks.Limits { memory: 1 << 20, cpu: :total(1s) }
  expect tasks.isolated(limits: limits, () => remaining(axes, exclusions).size) == expected
}

// How one of the options is written.
data Spelling { is_on_first: Bool, is_named_first: Bool }

// Each pair of 80 options has an exclusion, which leaves 81 combinations. An option that's on needs
// each later one to be off, or else each to be on.
test "options that exclude one another take little time, however they're written" (
  spellings: [Spelling; 80],
  needs_later_on: Bool,
) {
  set_time_limit(120s)
  var axes = List<Axis>(), lines = List<Text>()
  for n, spelling in spellings {
    axes.push(axis("f{n}", if spelling.is_on_first { "on off" } else { "off on" }))
    pair = "f{n}={if needs_later_on { "off" } else { "on" }}"
    for earlier in 0..n {
      lines.push(
        if spelling.is_named_first { "{pair} f{earlier}=on" } else { "f{earlier}=on {pair}" }
      )
    }
  }

  exclusions = entries(lines)
  limits = tasks.Limits { cpu: :total(2s) }
  expect tasks.isolated(limits: limits, () => remaining(axes, exclusions).size) == 81
}

// The sixth key is never an axis, and the third value is never listed.
type Pair = (Key, Value)
type Key = Int where 0 <= it < 6
type Value = Int where 0 <= it < 3
type Pairs = List<Pair> where 1 <= it.size <= 3

test "five axes leave what trying every exclusion on every combination does, in that order" (
  drawn: List<Pairs>,
) {
  lines = drawn.map(pairs => pairs.map(((key, value)) => "k{key}={value}").join(" "))
  exclusions = entries(lines)
  every_one = List.filled_by(32, n => List.filled_by(5, key => "k{key}={(n >> (4 - key)) & 1}"))
  expected = every_one.filter(pairs => not exclusions.any(exclusion => {
    exclusion.values.all((key, value) => pairs.has("{key}={value}"))
  }))

  found = remaining(List.filled_by(5, key => axis("k{key}", "0 1")), exclusions)
  expect found.map(combination => line_of(combination)) == expected.map(pairs => pairs.join(" "))
}
