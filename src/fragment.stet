// Parses one file of a matrix. The top-level file is written just as a fragment is.

import json
import ./matrix { Axis, AxisValue, Default, Entry, Matrix, Place }
import ./mistakes
import ./problem { Problem }
import ./rules { are_listed_in, are_placed_in }

// What one file says. `imports` and `variants` have the names as they were written.
pub data Fragment { imports: List<Text>, variants: List<Text>, matrix: Matrix }

pub fn parse(file: Str, contents: [u8]) -> Fragment fails Problem {
  // A job's sources are copied from these, so each has to name this file and its own position.
  claim if succeeds {
    are_listed_in(result.matrix.axes, file)
      and are_placed_in(result.matrix.exclusions, file)
      and are_placed_in(result.matrix.includes, file)
      and every given in result.matrix.defaults { given.file == file }
  }

  {
    document = json.parse_with(contents, mistakes.options)
    read_fragment(file, document.root())
  } catch error {
    fail Problem.malformed(file: file, reason: mistakes.reason_for(error, contents))
  }
}

fn read_fragment(file: Str, root: json.Node) -> Fragment {
  // A misspelled "exclude" would otherwise run the jobs that it was meant to stop.
  root.deny_unknown_names(["import", "axes", "exclude", "include", "variants", "defaults"])

  // Every such half is read as U+FFFD, so values that differ would silently become one.
  if json.has_lone_surrogate(root.json()) { fail root.error(mistakes.half_character) }

  Fragment {
    imports: read_names(root.at("import")),
    variants: read_names(root.at("variants")),
    matrix: Matrix {
      axes: read_axes(file, root.at("axes")),
      exclusions: read_entries(file, root.at("exclude")),
      includes: read_entries(file, root.at("include")),
      defaults: read_defaults(file, root.at("defaults")),
    },
  }
}

fn read_names(node: json.Node) -> List<Text> { node.opt_list(f: name => name.text(min: 1)) else [] }

fn read_axes(file: Str, node: json.Node) -> List<Axis> {
  claim if succeeds { are_listed_in(result, file) }

  var axes = List<Axis>()
  if not node.has_value() { return axes }
  for member in node.entries() {
    values = member.value.list(f: item => AxisValue { value: read_value(item), file })

    // An axis with no values would silently leave the whole matrix without combinations.
    if values.is_empty() { fail member.value.error("must have at least one value") }
    axes.push(Axis { name: member.name, values })
  }

  axes
}

fn read_entries(file: Str, node: json.Node) -> List<Entry> {
  claim if succeeds { are_placed_in(result, file) }

  var entries = List<Entry>()
  if not node.has_value() { return entries }
  for item in node.items() {
    var values = Map<Text, Text>()
    for member in item.entries() { values[member.name] = read_value(member.value) }

    // With no keys, an exclusion would remove every job, and an include could be a job of nothing.
    if values.is_empty() { fail item.error("must have at least one key") }
    entries.push(Entry { place: Place { file, index: entries.size }, values })
  }

  entries
}

fn read_defaults(file: Str, node: json.Node) -> List<Default> {
  if not node.has_value() { return [] }
  node.entries().map(member => Default { key: member.name, value: read_value(member.value), file })
}

// A number is kept as it was written, so that version 3.10 doesn't become 3.1.
fn read_value(node: json.Node) -> Text {
  match node.value() {
    :text(text) | :number(text) => text
    :bool(flag) => "{flag}"
    :missing | :null | :list(_) | :object(_) | :raw => {
      fail node.error("must be a string, a number, true or false")
    }
  }
}
