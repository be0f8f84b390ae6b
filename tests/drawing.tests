// Makes the model's projects from drawn values, and writes them to a fake disk.

import ./model { AxisKey, File, Key, Number, Project, Row, Value, firsts, targets }
import ./repo

// Three files with lists of any length, and no variants. The top-level file imports the others, and
// lists them against the order of their names.
pub fn three_files_of(drawn: [File; 3]) -> Project {
  files = drawn.map(file => well_formed(file))
  without_unknown_exclusions(Project { files, imports: [(0, 2), (0, 1)], listings: [] })
}

// Long lists would give each file every axis and exclude everything, and then variants are alike.
type Few<T> = List<T> where it.size <= 2

pub data DrawnFile {
  axes: Few<(AxisKey, Few<Value>)>,
  exclusion: Few<(Key, Value)>,
  includes: Few<Few<(Key, Value)>>,
  defaults: Few<(Key, Value)>,
  imports: Few<Number>,
  variants: [Number; 3],
}

// Seven files with short lists, and with imports and variants. An exclusion may name a key that
// isn't an axis, but the project has no other fault.
pub fn seven_files_of(drawn: [DrawnFile; 7]) -> Project {
  var project = Project { files: [], imports: [], listings: [] }
  for number, file in drawn {
    project.files.push(well_formed(File {
      axes: file.axes.map(axis => (axis.0, copy axis.1[..])),
      exclusions: [copy file.exclusion[..]],
      includes: file.includes.map(row => copy row[..]),
      defaults: copy file.defaults[..],
    }))

    for next in file.imports {
      if next > number { project.imports.push((number, next)) }
    }

    for next in file.variants {
      if next > number { project.listings.push((number, next)) }
    }
  }

  without_misplaced_variants(project)
}

// Leaves out what makes a file malformed, which other tests cover.
fn well_formed(file: File) -> File {
  File {
    axes: firsts(file.axes.filter(axis => not axis.1.is_empty()), axis => axis.0),
    exclusions: with_each_key_once(file.exclusions),
    includes: with_each_key_once(file.includes),
    defaults: firsts(file.defaults, pair => pair.0),
  }
}

fn with_each_key_once(rows: [Row]) -> List<Row> {
  rows.filter(row => not row.is_empty()).map(row => firsts(row, pair => pair.0))
}

fn without_misplaced_variants(take project: Project) -> Project {
  common = project.led_to_by(0)
  project.listings.retain(link => common.has(link.0) and not common.has(link.1))
  project
}

pub fn without_unknown_exclusions(take project: Project) -> Project {
  for number in 0..project.files.size {
    exclusions = project.files[number].exclusions.filter(
      row => row.all(pair => project.is_axis_for(number, pair.0))
    )
    project.files[number].exclusions = exclusions
  }

  project
}

pub fn write_project(project: Project) {
  for number, file in project.files {
    imports = targets(project.imports, number).map(next => "\"{next}\"").join(", ")
    variants = targets(project.listings, number).map(next => "\"{next}\"").join(", ")
    repo.write("{number}", file_json(file, imports, variants))
  }
}

fn file_json(file: File, imports: Str, variants: Str) -> Text {
  axes = file.axes.map(((key, values)) => "\"k{key}\": {values}")
  """
    \{"import": [{imports}], "variants": [{variants}], "axes": \{{axes.join(", ")}},
    "exclude": [{rows_json(file.exclusions)}], "include": [{rows_json(file.includes)}],
    "defaults": {row_json(file.defaults)}}
    """
}

fn rows_json(rows: [Row]) -> Text { rows.map(row => row_json(row)).join(", ") }

fn row_json(row: Row) -> Text {
  members = row.map(((key, value)) => "\"k{key}\": {value}")
  "\{{members.join(", ")}}"
}
