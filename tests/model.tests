// Compares `expand` with a slow model that's written from the words of SPEC.md and NOTES.md, and
// shares no code with the library.

import system { FakeDisk }
import ../matrix_merger
import ../src/job { Job, Setting }
import ../src/matrix { Place }

with Fs, Disk, FileInfo, FileControl = FakeDisk.new()

// With so few keys and values, random entries often match and overwrite each other. Only the first
// three keys can be axes, so the last two are always extras.
type Key = Int where 0 <= it < 5
type AxisKey = Int where 0 <= it < 3
type Value = Int where 0 <= it < 3

// Keys and their values, in the order that they're written.
type Row = List<(Key, Value)>

// What one file says.
data File { axes: List<(AxisKey, List<Value>)>, exclusions: List<Row>, includes: List<Row> }

data Include { place: Place, row: Row }

// The files in the order that they're merged. The top-level file is the last, and imports the rest.
const names: List<Text> = ["right.json", "left.json", "top.json"]

fn value_in(row: Row, key: Key) -> Value? { row.first_where(pair => pair.0 == key)?.1 }

fn rows_json(rows: [Row]) -> Text {
  objects = rows.map(row => row.map(((key, value)) => "\"k{key}\": {value}").join(", "))
  objects.map(members => "\{{members}}").join(", ")
}

fn file_json(file: File, imports: Str) -> Text {
  axes = file.axes.map(((key, values)) => "\"k{key}\": {values}")
  """
    \{"import": [{imports}], "axes": \{{axes.join(", ")}},
    "exclude": [{rows_json(file.exclusions)}], "include": [{rows_json(file.includes)}]}
    """
}

// Keeps the first of the items that have each number.
fn firsts<T: Copy + Owned>(items: [T], number: fn(T) -> Int) -> List<T> {
  var kept = List<T>()
  for item in items {
    if not kept.any(earlier => number(earlier) == number(item)) { kept.push(item) }
  }

  kept
}

fn listed_by(file: File, key: Key) -> List<Value> {
  file.axes.filter(axis => axis.0 == key).flat_map(axis => axis.1)
}

fn axis_keys(files: [File]) -> List<AxisKey> {
  firsts(files.flat_map(file => file.axes.map(axis => axis.0)), key => key)
}

// Counts through the combinations as an odometer does, with the last axis as the last digit.
fn all_combinations(files: [File]) -> List<Row> {
  keys = axis_keys(files)
  if keys.is_empty() { return [] }
  values = keys.map(key => firsts(files.flat_map(file => listed_by(file, key)), value => value))
  var rows = List<Row>()
  for number in 0..3.pow(keys.size) {
    digits = List.filled_by(keys.size, at => number / 3.pow(keys.size - 1 - at) % 3)
    var row = Row()
    for at, key in keys {
      if values[at].get(digits[at]) is some(value) { row.push((key, value)) }
    }

    if row.size == keys.size { rows.push(row) }
  }

  rows
}

fn would_overwrite(include: Include, combination: Row) -> Bool {
  combination.any(((key, value)) => value_in(include.row, key) is some(other) and other != value)
}

fn included(include: Include, key: Key) -> Setting? {
  value = try value_in(include.row, key)
  Setting { key: "k{key}", value: "{value}", source: :include(include.place) }
}

fn combination_job(files: [File], combination: Row, includes: [Include]) -> Job {
  matching = includes.filter(include => not would_overwrite(include, combination))
  pairs = firsts(combination + matching.flat_map(include => include.row), pair => pair.0)
  settings = pairs.filter_map(((key, value)) => {
    if value_in(combination, key) is none {
      return matching.filter_map(include => included(include, key)).last()
    }

    first = try files.find_where(file => listed_by(file, key).has(value))
    Setting { key: "k{key}", value: "{value}", source: :axis(names[first]) }
  })

  Job { kind: :combination, settings, includes: matching.map(include => include.place) }
}

fn model_jobs(files: [File]) -> List<Job> {
  var combinations = all_combinations(files), includes = List<Include>()
  for number, file in files {
    for row in file.exclusions {
      combinations.retain(combination => row.any(pair => not combination.has(pair)))
    }

    for index, row in file.includes {
      includes.push(Include { place: Place { file: names[number], index }, row })
    }
  }

  var jobs = combinations.map(combination => combination_job(files, combination, includes))
  for include in includes {
    if combinations.all(combination => would_overwrite(include, combination)) {
      settings = include.row.filter_map(pair => included(include, pair.0))
      jobs.push(Job { kind: :standalone, settings, includes: [include.place] })
    }
  }

  jobs
}

fn with_each_key_once(rows: [Row]) -> List<Row> {
  rows.filter(row => not row.is_empty()).map(row => firsts(row, pair => pair.0))
}

// Leaves out what the library refuses, which other tests cover.
fn well_formed(drawn: [File]) -> List<File> {
  files = drawn.map(file => File {
    ..file,
    axes: firsts(file.axes.filter(axis => not axis.1.is_empty()), axis => axis.0),
  })

  keys = axis_keys(files)
  files.map(file => File {
    axes: file.axes,
    exclusions: with_each_key_once(file.exclusions)
      .filter(row => row.all(pair => keys.any(key => key == pair.0))),
    includes: with_each_key_once(file.includes),
  })
}

test "three files give the model's jobs, in its order and with its sources" (drawn: [File; 3]) {
  files = well_formed(drawn)
  Fs.write_file("repo/right.json", file_json(files[0], ""))
  Fs.write_file("repo/left.json", file_json(files[1], ""))
  Fs.write_file("repo/top.json", file_json(files[2], `"right.json", "left.json"`))
  expect matrix_merger.expand("repo", "top.json") == model_jobs(files)
}
