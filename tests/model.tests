// A slow model of `expand`. It's written from the words of SPEC.md, README.md and NOTES.md, and
// shares no code with the library.

import ../src/job { Job, Setting }
import ../src/matrix { Place }

// With so few keys and values, random entries often match and overwrite each other. Only the first
// three keys can be axes, so the last two are always extras.
pub type Key = Int where 0 <= it < 5
pub type AxisKey = Int where 0 <= it < 3
pub type Value = Int where 0 <= it < 3

// Keys and their values, in the order that they're written.
pub type Row = List<(Key, Value)>

// What one file says.
pub data File {
  axes: List<(AxisKey, List<Value>)>,
  exclusions: List<Row>,
  includes: List<Row>,
  defaults: Row,
}

// A project has up to seven files, named by their numbers. A file only imports or lists those
// with higher numbers, so there's no cycle, and the top-level file is 0.
pub type Number = Int where 0 <= it < 7

pub data Project {
  files: List<File>,
  imports: List<(Number, Number)>,
  listings: List<(Number, Number)>,
}

// A variant's file, and all the files of its matrix.
pub data Variant { name: Text?, numbers: List<Int> }

data Include { place: Place, row: Row }

pub fn Project.jobs(self) -> List<Job> {
  var jobs = List<Job>()
  for variant in @variants() {
    includes = variant.numbers.flat_map(number => @usable_includes(variant, number))
    for combination in @remaining(variant) {
      job = @combination_job(variant, combination, includes)
      jobs.push(@with_defaults_of(variant.numbers, job))
    }
  }

  fitted = jobs.flat_map(job => job.includes)
  for number in firsts(@variants().flat_map(variant => variant.numbers), each => each) {
    is_own = not @led_to_by(0).has(number)
    if is_own and @variants_with(number).all(variant => @is_switched_off(variant)) { continue }
    for include in @written_includes(number) {
      if fitted.has(include.place) { continue }
      jobs.push(@with_defaults_of(@always_beside(number), standalone_job(include)))
    }
  }

  jobs
}

pub fn Project.variants(self) -> List<Variant> {
  common = @led_to_by(0)
  listed = firsts(common.flat_map(number => targets(@listings, number)), each => each)
  if listed.is_empty() { return [Variant { name: none, numbers: common }] }
  listed.map(number => Variant {
    name: "{number}",
    numbers: common + @led_to_by(number).filter(own => not common.has(own)),
  })
}

pub fn Project.led_to_by(self, number: Int) -> List<Int> {
  firsts(targets(@imports, number).flat_map(next => @led_to_by(next)) + [number], each => each)
}

fn Project.files_of(self, variant: Variant) -> List<File> {
  variant.numbers.map(number => @files[number])
}

fn Project.variants_with(self, number: Int) -> List<Variant> {
  @variants().filter(variant => variant.numbers.has(number))
}

fn Project.has_axis(self, variant: Variant, key: Key) -> Bool {
  axis_keys(@files_of(variant)).any(axis => axis == key)
}

pub fn Project.is_axis_for(self, number: Int, key: Key) -> Bool {
  @variants_with(number).any(variant => @has_axis(variant, key))
}

fn Project.remaining(self, variant: Variant) -> List<Row> {
  exclusions = @files_of(variant).flat_map(file => file.exclusions)
  all_combinations(@files_of(variant))
    .filter(combination => not exclusions.any(row => row.all(pair => combination.has(pair))))
}

fn Project.is_switched_off(self, variant: Variant) -> Bool {
  not axis_keys(@files_of(variant)).is_empty() and @remaining(variant).is_empty()
}

// Counts through the combinations as an odometer does, with the last axis as the last digit.
fn all_combinations(files: [File]) -> List<Row> {
  keys = axis_keys(files)
  if keys.is_empty() { return [] }
  values = keys.map(key => firsts(files.flat_map(file => listed_by(file, key)), value => value))
  var rows = List<Row>()
  for number in 0..3.pow(keys.size) {
    digits = List.filled_by(keys.size, at => number / 3.pow(keys.size - 1 - at) % 3)
    var row = Row()
    for at, key in keys {
      if values[at].get(digits[at]) is some(value) { row.push((key, value)) }
    }

    if row.size == keys.size { rows.push(row) }
  }

  rows
}

fn axis_keys(files: [File]) -> List<AxisKey> {
  firsts(files.flat_map(file => file.axes.map(axis => axis.0)), key => key)
}

fn listed_by(file: File, key: Key) -> List<Value> {
  file.axes.filter(axis => axis.0 == key).flat_map(axis => axis.1)
}

fn Project.written_includes(self, number: Int) -> List<Include> {
  rows = @files[number].includes
  List.filled_by(rows.size, index => Include {
    place: Place { file: "{number}", index },
    row: rows[index],
  })
}

// The file's includes, less those that name an axis which the variant lacks.
fn Project.usable_includes(self, variant: Variant, number: Int) -> List<Include> {
  @written_includes(number).filter(include => {
    not include.row.any(pair => @is_axis_for(number, pair.0) and not @has_axis(variant, pair.0))
  })
}

fn would_overwrite(include: Include, combination: Row) -> Bool {
  combination.any(((key, value)) => value_in(include.row, key) is some(other) and other != value)
}

fn Project.combination_job(self, variant: Variant, combination: Row, includes: [Include]) -> Job {
  matching = includes.filter(include => not would_overwrite(include, combination))
  pairs = firsts(combination + matching.flat_map(include => include.row), pair => pair.0)
  settings = pairs.filter_map(((key, value)) => {
    if value_in(combination, key) is none {
      return matching.filter_map(include => included(include, key)).last()
    }

    first = try variant.numbers.first_where(number => listed_by(@files[number], key).has(value))
    Setting { key: "k{key}", value: "{value}", source: :axis("{first}") }
  })

  places = matching.map(include => include.place)
  Job { kind: :combination, variant: variant.name, settings, includes: places }
}

fn standalone_job(include: Include) -> Job {
  settings = include.row.filter_map(pair => included(include, pair.0))
  Job { kind: :standalone, settings, includes: [include.place] }
}

fn included(include: Include, key: Key) -> Setting? {
  value = try value_in(include.row, key)
  Setting { key: "k{key}", value: "{value}", source: :include(include.place) }
}

fn Project.with_defaults_of(self, numbers: [Int], job: Job) -> Job {
  pairs = firsts(numbers.flat_map(number => @files[number].defaults), pair => pair.0)
  taken = pairs.filter_map(((key, _)) => {
    if job.settings.any(setting => setting.key == "k{key}") { return none }
    last = try numbers.last_where(number => value_in(@files[number].defaults, key) is not none)
    value = try value_in(@files[last].defaults, key)
    Setting { key: "k{key}", value: "{value}", source: :default("{last}") }
  })

  Job { ..job, settings: job.settings + taken }
}

// The files that are in every variant that has this one.
fn Project.always_beside(self, number: Int) -> List<Int> {
  variants = @variants_with(number)
  variants[0].numbers.filter(other => variants.all(variant => variant.numbers.has(other)))
}

pub fn targets(links: [(Number, Number)], from: Int) -> List<Int> {
  links.filter(link => link.0 == from).map(link => Int(link.1))
}

fn value_in(row: Row, key: Key) -> Value? { row.first_where(pair => pair.0 == key)?.1 }

// Keeps the first of the items that have each number.
pub fn firsts<T: Copy + Owned>(items: [T], number: fn(T) -> Int) -> List<T> {
  var kept = List<T>()
  for item in items {
    if not kept.any(earlier => number(earlier) == number(item)) { kept.push(item) }
  }

  kept
}
