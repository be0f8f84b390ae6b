import json

test "whatever a refusal holds, it's one line that's safe to print" (problem: Problem) {
  expect "{problem}".chars.all(c => not c.is_unsafe_to_print())
}

// Reads a name as a developer would. It's a JSON string, or else a word with no space in it.
fn read_name(shown: Str) -> Text {
  if shown.starts_with(`"`) { return json.decode<Text>(shown) }
  if shown.is_empty() or shown.chars.any(c => c.is_space()) { panic("{shown} isn't one word") }
  shown
}

// Each name that a refusal can hold, with the text that comes before and after it.
fn refusals_naming(name: Text) -> List<(Problem, Text, Text)> {
  outside = " is outside the project folder, or in a folder that's closed"
  both = ", is both a variant and a shared file"
  [
    (:out_of_reach(Reference { name }), "", outside),
    (:out_of_reach(Reference { name, imported_by: "a" }), "", " (imported by a){outside}"),
    (:out_of_reach(Reference { name: "a", imported_by: name }), "a (imported by ", "){outside}"),
    (:unreadable(Reference { name }, :missing), "can't read ", ": no such file or folder"),
    (:malformed(name, "must be an object"), "", ": must be an object"),
    (:import_cycle(["a", name]), "cycle of imports: a -> ", " -> a"),
    (
      :unknown_axis(Place { file: name, index: 0 }, "os"),
      "",
      ": exclude[0] names os, which isn't an axis",
    ),
    (
      :unknown_axis(Place { file: "a", index: 0 }, name),
      "a: exclude[0] names ",
      ", which isn't an axis",
    ),
    (:shared_variant(name, "a"), "", ", listed by a{both}"),
    (:shared_variant("a", name), "a, listed by ", both),
    (:nested_variants(name), "", " is a variant's own file, and lists variants"),
  ]
}

test "each name in a refusal can be read back exactly" (name: Text) {
  for (problem, before, after) in refusals_naming(name) {
    expect "{problem}".strip_prefix(before)?.strip_suffix(after) is some(shown)
      and read_name(shown) == name
  }
}
