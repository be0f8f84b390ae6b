// Short ways for tests to write matrices and settings.

import ./job { Setting }
import ./layout { Layout, Variant }
import ./matrix { Axis, AxisValue, Default, Entry, Matrix, Place }

// Reads "linux windows" as two values that ci.json lists.
pub fn axis(name: Str, values: Str) -> Axis {
  Axis { name, values: values.words().map(value => AxisValue { value, file: "ci.json" }) }
}

// Reads each line, such as "os=linux cc=gcc", as an entry of ci.json.
pub fn entries(lines: [Str]) -> List<Entry> {
  List.filled_by(lines.size, index => {
    var values = Map<Text, Text>()
    for word in lines[index].words() {
      (key, value) = word.cut('=')
      values[key] = value else panic("each word has an =")
    }

    Entry { place: Place { file: "ci.json", index }, values }
  })
}

// Reads "timeout=30 retries=1" as two defaults that ci.json gives.
pub fn defaults_of(line: Str) -> List<Default> {
  entries([line])[0].values.map((key, value) => Default { key, value, file: "ci.json" })
}

// Writes settings in the form that `entries` reads.
pub fn line_of(settings: [Setting]) -> Text {
  settings.map(setting => "{setting.key}={setting.value}").join(" ")
}

// A project that lists no variants, with its files in merge order.
pub fn without_variants(matrices: [Matrix]) -> Layout {
  Layout.new(matrices, List.filled_by(matrices.size, file => file), [
    Variant { file: none, own: [] },
  ])
}

// File 0 is shared. Each list is a variant's own files, and the variants are named v0, v1 and so
// on.
pub fn with_variants(matrices: [Matrix], own: [List<Int>]) -> Layout {
  Layout.new(matrices, [0], List.filled_by(own.size, at => Variant { file: "v{at}", own: own[at] }))
}
