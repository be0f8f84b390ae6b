// Says why a file is malformed. The JSON parser's own words are used wherever they're true and
// lead to the mistake.

import json
import scan
import ./quoting { word }

pub const options = json.Options { allow_comments: true }

pub const half_character = "has an escape from \\ud800 to \\udfff that's only half of a character"

// `error` is from parsing `contents` with `options`, or from reading a value in it.
pub fn reason_for(error: json.Error, contents: [u8]) -> Text {
  if error.cause is :duplicate_name { return duplicate_reason(contents) }
  if error.cause is :not_json and error.offset is some(at) {
    return syntax_reason("{error.reason}", contents, at)
  }

  // The error's own text is meant for a log, and hides the keys that the author needs to see.
  if error.path.is_empty() { "{error.reason}" } else { "{error.path} {error.reason}" }
}

fn syntax_reason(said: Str, contents: [u8], at: Size) -> Text {
  // At any slash, the JSON parser says that comments aren't allowed.
  if contents.get(at) == '/' {
    place = line_and_column(contents, at)
    if is_open_comment(contents, at) { return "has a comment that isn't closed, at {place}" }
    return "must be JSON, but has a syntax error at {place}"
  }

  // Its column is too far right after a comment that isn't all ASCII.
  (mistake, place) = said.cut_text(" at line ")
  if place is none { said } else { "{mistake} at {line_and_column(contents, at)}" }
}

// A `/*` may also be in a string, so this asks whether closing it gets the parser any further.
fn is_open_comment(contents: [u8], at: Size) -> Bool {
  _ = json.parse_with(concat([contents, " */"]), options) catch error { return error.offset != at }
  true
}

fn line_and_column(contents: [u8], at: Size) -> Text {
  text = contents[..at].utf8_lossy()
  before = text.trim_prefix("\u{feff}")
  position = scan.position(before, before.size)
  "line {position.line}, column {position.column}"
}

fn duplicate_reason(contents: [u8]) -> Text {
  document = json.parse_with(contents, json.Options {
    ..options,
    allow_duplicates: true,
  }) catch error {
    return reason_for(error, contents)
  }

  // Keys with different halves are read as the same, though the author didn't repeat one.
  if json.has_lone_surrogate(document.root().json()) { return half_character }

  found = find_duplicate(document.root()) else panic("the parser found a duplicate key")
  object = if found.path.is_empty() { "its outermost object" } else { found.path.trim_prefix(".") }
  "has the duplicate key {word(found.key)} in {object}"
}

// `path` leads to the key's object, as `.include[1]` does.
data Duplicate { key: Text, path: Text }

// An object's own keys are checked first, so that no key in the path is ambiguous. The parser's
// limit on nesting bounds the recursion.
fn find_duplicate(node: json.Node) -> Duplicate? {
  members = (node.as_object() else json.no_members).list()
  var keys = Set<Text>()
  for member in members {
    if not keys.add(member.name) { return Duplicate { key: member.name, path: "" } }
  }

  for member in members {
    found = find_duplicate(member.value) else continue
    return Duplicate { ..found, path: ".{word(member.name)}{found.path}" }
  }

  for index, item in node.as_list() else json.no_items {
    found = find_duplicate(item) else continue
    return Duplicate { ..found, path: "[{index}]{found.path}" }
  }

  none
}
