// Short ways for tests to write matrices and to read jobs.

import system { FakeDisk }
import ./job { Job, Setting }
import ./layout { Layout, Variant }
import ./matrix { Axis, AxisValue, Default, Entry, Matrix, Place }
import ./problem { Problem }

// This only names the kind of fake. The helpers use the disk of the test that calls them.
with Fs = FakeDisk.new()

// Reads "linux windows" as two values that ci.json lists.
pub fn axis(name: Str, values: Str) -> Axis {
  Axis { name, values: values.words().map(value => AxisValue { value, file: "ci.json" }) }
}

// Where the entry with this index is in ci.json.
pub fn place(index: Size) -> Place { Place { file: "ci.json", index } }

// Reads each line, such as "os=linux cc=gcc", as an entry of ci.json.
pub fn entries(written: [Text]) -> List<Entry> {
  List.filled_by(written.size, index => {
    var values = Map<Text, Text>()
    for word in written[index].words() {
      (key, value) = word.cut('=')
      values[key] = value else panic("each word has an =")
    }

    Entry { place: place(index), values }
  })
}

// Reads "timeout=30 retries=1" as two defaults that ci.json gives.
pub fn defaults_of(line: Str) -> List<Default> {
  entries([line])[0].values.map((key, value) => Default { key, value, file: "ci.json" })
}

// Writes settings in the form that `entries` reads.
pub fn line_of(settings: [Setting]) -> Text {
  settings.map(setting => "{setting.key}={setting.value}").join(" ")
}

pub fn lines(jobs: [Job]) -> List<Text> { jobs.map(job => line_of(job.settings)) }

// Each job's line, after its variant's name or a dash.
pub fn variant_lines(jobs: [Job]) -> List<Text> {
  jobs.map(job => "{job.variant else "-"}: {line_of(job.settings)}")
}

// A project that lists no variants, with its files in merge order.
pub fn without_variants(matrices: [Matrix]) -> Layout {
  Layout.new(matrices, List.filled_by(matrices.size, file => file), [
    Variant { file: none, own: [] },
  ])
}

// File 0 is shared. Each list is a variant's own files, and the variants are named v0, v1 and so
// on.
pub fn with_variants(matrices: [Matrix], own: [List<Int>]) -> Layout {
  Layout.new(matrices, [0], List.filled_by(own.size, at => Variant { file: "v{at}", own: own[at] }))
}

// Calls `list` again and again, with a later call to the disk failing each time. It has to be
// refused as unreadable, or else give all of `expected`.
pub fn expect_all_or_refusal(expected: [Text], list: fn() -> List<Text> fails Problem) {
  // Each pass lets one more call through, until the failure is left unused.
  var calls = 0
  while Fs.failing_calls.is_empty() {
    Fs.failing_calls = [calls]
    calls += 1
    listed = list() catch :unreadable(_, _) { continue }
    expect listed == expected
  }

  expect calls > 3
}
