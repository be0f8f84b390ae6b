// Compares `expand` with a slow model that's written from the spec's words, and shares no code
// with the library.

import system { FakeDisk }
import ../matrix_merger
import ../src/job { Job, Setting }
import ../src/matrix { Place }

with Fs, Disk, FileInfo, FileControl = FakeDisk.new()

// With so few keys and values, random entries often match and overwrite each other.
type Key = Int where 0 <= it < 4
type Value = Int where 0 <= it < 3

// A value or none for each key.
type Row = [Value?; 4]

// What one file says. Only the first three keys can be axes, so the last is always an extra.
data File { axes: [List<Value>; 3], exclusions: List<Row>, includes: List<Row> }

data Include { place: Place, row: Row }

// The top-level file is the last, and imports the other.
const names: List<Text> = ["part.json", "top.json"]

fn keys_of(row: Row) -> List<Int> { [0, 1, 2, 3].filter(key => row[key] is not none) }

fn rows_json(rows: [Row]) -> Text {
  objects = rows.map(row => {
    keys_of(row).map(key => "\"k{key}\": {row[key] else panic("it has this key")}").join(", ")
  })

  objects.map(members => "\{{members}}").join(", ")
}

fn file_json(file: File, imports: Str) -> Text {
  axes = [0, 1, 2]
    .filter(key => not file.axes[key].is_empty())
    .map(key => "\"k{key}\": {file.axes[key]}")
  """
    \{"import": [{imports}], "axes": \{{axes.join(", ")}},
    "exclude": [{rows_json(file.exclusions)}], "include": [{rows_json(file.includes)}]}
    """
}

// The first file to list this value for this key.
fn listed_in(files: [File], key: Int, value: Value) -> Text? {
  names[try files.find_where(file => key < 3 and file.axes[key].has(value))]
}

fn is_axis(files: [File], key: Int) -> Bool {
  key < 3 and files.any(file => not file.axes[key].is_empty())
}

// Tries every row, and keeps those that have a listed value for each axis and nothing else.
fn all_combinations(files: [File]) -> List<Row> {
  choices: [Value?; 4] = [none, 0, 1, 2]
  List
    .filled_by(64, n => [choices[n / 16], choices[n / 4 % 4], choices[n % 4], choices[0]])
    .filter(
      row => not keys_of(row).is_empty() and [0, 1, 2].all(key => {
        if row[key] is some(value) {
          listed_in(files, key, value) is not none
        } else {
          not is_axis(files, key)
        }
      })
    )
}

fn would_overwrite(include: Include, combination: Row) -> Bool {
  keys_of(include.row)
    .any(key => combination[key] is not none and combination[key] != include.row[key])
}

fn included(include: Include, key: Int) -> Setting? {
  Setting { key: "k{key}", value: "{try include.row[key]}", source: :include(include.place) }
}

fn combination_job(files: [File], combination: Row, includes: [Include]) -> Job {
  matching = includes.filter(include => not would_overwrite(include, combination))
  settings = [0, 1, 2, 3].filter_map(key => {
    value = combination[key] else return matching.filter_map(each => included(each, key)).last()
    Setting { key: "k{key}", value: "{value}", source: :axis(try listed_in(files, key, value)) }
  })

  Job { kind: :combination, settings, includes: matching.map(include => include.place) }
}

fn model_jobs(files: [File]) -> List<Job> {
  var combinations = all_combinations(files), includes = List<Include>()
  for number, file in files {
    for row in file.exclusions {
      combinations.retain(combination => keys_of(row).any(key => combination[key] != row[key]))
    }

    for index, row in file.includes {
      includes.push(Include { place: Place { file: names[number], index }, row })
    }
  }

  var jobs = combinations.map(combination => combination_job(files, combination, includes))
  for include in includes {
    if combinations.all(combination => would_overwrite(include, combination)) {
      settings = [0, 1, 2, 3].filter_map(key => included(include, key))
      jobs.push(Job { kind: :standalone, settings, includes: [include.place] })
    }
  }

  jobs
}

// Leaves out the entries that the library refuses, which other tests cover.
fn well_formed(files: [File]) -> List<File> {
  files.map(file => File {
    axes: file.axes,
    exclusions: file.exclusions.filter(
      row => not keys_of(row).is_empty() and keys_of(row).all(key => is_axis(files, key))
    ),
    includes: file.includes.filter(row => not keys_of(row).is_empty()),
  })
}

test "two files give the model's jobs, with its sources" (part: File, top: File) {
  files = well_formed([part, top])
  Fs.write_file("repo/part.json", file_json(files[0], ""))
  Fs.write_file("repo/top.json", file_json(files[1], `"part.json"`))

  // The model has its own order for jobs and for keys.
  jobs = matrix_merger.expand("repo", "top.json")
    .map(job => Job { ..job, settings: job.settings.sorted_by(setting => setting.key) })
  expected = model_jobs(files)
  expect jobs.size == expected.size
  for job in expected { expect jobs.count(each => each == job) == 1 }
}
