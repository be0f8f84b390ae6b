import json
import ./helpers { axis, defaults_of, entries }
import ./quoting { word }

fn refusal(contents: [u8]) -> Text {
  _ = parse("ci.json", contents) catch problem { return "{problem}" }
  "accepted"
}

test "a file with every part is read in the order that it was written" {
  text = """
    \{
      // The compilers are shared with the nightly build.
      "import": ["b.json", "../a.json"],
      "variants": ["win.json", "mac.json"],
      "axes": \{"os": ["mac", "linux"], "cc": ["gcc"]},
      "exclude": [\{"os": "mac", "cc": "gcc"}],
      "include": [\{"os": "linux", "coverage": true}, \{"retries": 2},],
      "defaults": \{"shell": "sh", "python": 3.10, "coverage": false},
    }
    """
  expect parse("ci.json", text) == Fragment {
    imports: ["b.json", "../a.json"],
    variants: ["win.json", "mac.json"],
    matrix: Matrix {
      axes: [axis("os", "mac linux"), axis("cc", "gcc")],
      exclusions: entries(["os=mac cc=gcc"]),
      includes: entries(["os=linux coverage=true", "retries=2"]),
      defaults: defaults_of("shell=sh python=3.10 coverage=false"),
    },
  }
}

test "every part may be left out" {
  expect parse("ci.json", each(`{}`, `{"variants": []}`, `{"variants": null}`))
    == Fragment { imports: [], variants: [], matrix: Matrix {} }
}

test "defaults that are empty or null count as left out" {
  expect parse("ci.json", each(`{"defaults": {}}`, `{"defaults": null}`)) == parse("ci.json", `{}`)
}

test "a number keeps its spelling" {
  fragment = parse("ci.json", `{"axes": {"python": [3.10, 3.1, "3.12", 1e3]}}`)
  expect fragment.matrix.axes == [axis("python", "3.10 3.1 3.12 1e3")]
}

test "a mistake is refused, with its file and its place" {
  not_a_value = "must be a string, a number, true or false"
  expect refusal(`{"excludes": []}`)
    == "ci.json: excludes isn't allowed here. Did you mean exclude?"
  expect refusal(`{"axes": {"os": "linux"}}`) == "ci.json: axes.os must be a list"
  expect refusal(`{"axes": {"os": []}}`) == "ci.json: axes.os must have at least one value"
  expect refusal(`{"axes": {"os": [["linux"]]}}`) == "ci.json: axes.os[0] {not_a_value}"
  expect refusal(`{"include": [{"a": null}]}`) == "ci.json: include[0].a {not_a_value}"
  expect refusal(`{"include": [{"a": 1}, {}]}`) == "ci.json: include[1] must have at least one key"
  expect refusal(`{"exclude": [{}]}`) == "ci.json: exclude[0] must have at least one key"
  expect refusal(`{"import": [""]}`) == "ci.json: import[0] must be 1 or more characters"
  expect refusal(`{"variants": [""]}`) == "ci.json: variants[0] must be 1 or more characters"
  expect refusal(`{"variants": "win.json"}`) == "ci.json: variants must be a list"
}

test "defaults are one object, whose values are written as an include's are" {
  not_a_value = "must be a string, a number, true or false"
  expect refusal(each(`{"defaults": [{"timeout": 30}]}`, `{"defaults": []}`, `{"defaults": ""}`))
    == "ci.json: defaults must be an object"
  expect refusal(`{"defaults": {"timeout": null}}`) == "ci.json: defaults.timeout {not_a_value}"
  expect refusal(`{"defaults": {"flags": ["-g"]}}`) == "ci.json: defaults.flags {not_a_value}"
  expect refusal(`{"defaults": {"env": {}}}`) == "ci.json: defaults.env {not_a_value}"
  expect refusal(`{"defaults": {"a": 1, "a": 2}}`) == "ci.json: has the duplicate key a in defaults"
}

test "a file that isn't one JSON object is refused" {
  expect refusal(`[]`) == "ci.json: must be an object"
  expect refusal("") == "ci.json: must be JSON, but is empty"
  expect refusal([0xff]) == "ci.json: must be JSON in UTF-8"
  expect refusal("\{\n  \"axes\" 1")
    == "ci.json: must be JSON, but has a syntax error at line 2, column 10"
}

test "a comment that isn't closed, or a stray slash, is refused with its line and column" {
  expect refusal(`{"include":[{"o":1}]} /* open`)
    == "ci.json: has a comment that isn't closed, at line 1, column 23"
  expect refusal(`{"axes":{"os":["a"/"b"]}}`)
    == "ci.json: must be JSON, but has a syntax error at line 1, column 19"
  expect parse("ci.json", `{"axes": {"os": ["a/b", "/*"]}} // done`).matrix.axes
    == [axis("os", "a/b /*")]

  // In a string, this begins no comment.
  expect refusal(`["\u12/*"]`)
    == "ci.json: must be JSON, but has a syntax error at line 1, column 7"
}

test "a key that's repeated is named, with its object" {
  merged = """
    \{"axes": \{
      "os": ["linux"],
      "cc": ["gcc"],
      "os": ["mac"]}}
    """
  expect refusal(merged) == "ci.json: has the duplicate key os in axes"
  expect refusal(`{"axes": {"os": [1], "os": [2]}}`) == "ci.json: has the duplicate key os in axes"
  expect refusal(`{"include": [{"cc": "gcc"}, {"os": "bsd", "os": "mac"}]}`)
    == "ci.json: has the duplicate key os in include[1]"
  expect refusal(`{"axes": {"a": [1], "a": [2]}, "\u0061xes": {}}`)
    == "ci.json: has the duplicate key axes in its outermost object"
  expect refusal(`{"": {"a b": [{"x\n": 1, "x\n": 2}]}}`)
    == `ci.json: has the duplicate key "x\n" in ""."a b"[0]`
}

test "half a surrogate pair is refused, since different halves would read as the same text" {
  contents = each(
    `{"axes": {"dir": ["\udc80", "\udc81"]}}`,
    `{"axes": {"\ud83d": [1]}}`,
    `{"axes": {"\udc80": [1], "\udc81": [2]}}`,
    `{"exclude": [{"dir": "a\udc80"}]}`,
    `{"include": [{"\ude00\ud83d": 1}]}`,
    `{"import": ["\udc80.json"]}`,
    `{"defaults": {"dir": "\udc80"}}`,
  )
  expect refusal(contents)
    == `ci.json: has an escape from \ud800 to \udfff that's only half of a character`
}

test "a whole surrogate pair is read, and so is what only looks like half of one" {
  fragment = parse("ci.json", `{"axes": {"a": ["\ud83d\ude00", "\\ud83d", "\ufffd"]}} // "\ud83d"`)
  expect fragment.matrix.axes == [axis("a", "\u{1f600} \\ud83d \u{fffd}")]
}

// What may stand between two parts of a file.
table Gap       | text: Str {
  space         | " "
  tab           | "\t"
  new_line      | "\n"
  windows_line  | "\r\n"
  line_comment  | "// é \" /*\n"
  block_comment | "/* \u{1f600} // \" */"
  long_comment  | "/** a\n é */"
}

table Mistake  | text: Str | reason: Str {
  open_comment | "/* é"    | "has a comment that isn't closed,"
  open_at_once | "/*/"     | "has a comment that isn't closed,"
  slash        | "/ "      | "must be JSON, but has a syntax error"
  other_mark   | "? "      | "must be JSON, but has a syntax error"
}

const tokens: List<Text> = [
  `{`,
  `"axes"`,
  `:`,
  `{`,
  `"é/*"`,
  `:`,
  `[`,
  `"//"`,
  `,`,
  `1`,
  `]`,
  `}`,
  `}`,
]

type TokenCount = Int where 0 <= it <= 13

test "wherever a file's syntax is broken, the refusal says truly how and where" (
  gaps: [List<Gap>; 14],
  tokens_before: TokenCount,
  mistake: Mistake,
  has_byte_order_mark: Bool,
) {
  var before = ""
  for at in 0..=tokens_before {
    if at > 0 { before.add(tokens[at - 1]) }
    for gap in gaps[at] { before.add(gap.text) }
  }

  mark = if has_byte_order_mark { "\u{feff}" } else { "" }
  lines = before.split('\n').list()
  place = if lines.size == 1 and mistake == :other_mark {
    "byte {before.size}"
  } else {
    "line {lines.size}, column {lines[lines.size - 1].char_count() + 1}"
  }

  expect refusal("{mark}{before}{mistake.text}{tokens[tokens_before..].join("")}")
    == "ci.json: {mistake.reason} at {place}"
}

// One step down into a value. An item comes after this many others, which have no key twice.
type Step = member(Text) | item(Others)
type Others = Int where 0 <= it < 3
type Steps = List<Step> where it.size <= 6

test "whatever key is repeated, and however deep, the refusal names it and the way to it" (
  key: Text,
  part: Text,
  steps: Steps,
) {
  innocent = "\{{json.quote(key)}: 0}"
  var contents = "\{{json.quote(key)}: 1, {json.quote("{key}2")}: {innocent}, {json.quote(key)}: 3}"
  var way = ""
  for step in steps {
    (outer, shown) = match step {
      :member(name) => ("\{{json.quote(name)}: {contents}}", ".{word(name)}")
      :item(others) => ("[{"{innocent},".repeat(others)}{contents}]", "[{others}]")
    }

    contents = outer
    way = shown + way
  }

  expect refusal("\{{json.quote(part)}: {contents}}")
    == "ci.json: has the duplicate key {word(key)} in {word(part)}{way}"
}
