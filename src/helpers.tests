// Short ways for tests to write matrices and settings.

import ./job { Setting }
import ./matrix { Axis, AxisValue, Entry, Place }

// Reads "linux windows" as two values that ci.json lists.
pub fn axis(name: Str, values: Str) -> Axis {
  Axis { name, values: values.words().map(value => AxisValue { value, file: "ci.json" }) }
}

// Reads each line, such as "os=linux cc=gcc", as an entry of ci.json.
pub fn entries(lines: [Str]) -> List<Entry> {
  List.filled_by(lines.size, index => {
    var values = Map<Text, Text>()
    for word in lines[index].words() {
      (key, value) = word.cut('=')
      values[key] = value else panic("each word has an =")
    }

    Entry { place: Place { file: "ci.json", index }, values }
  })
}

// Writes settings in the form that `entries` reads.
pub fn line_of(settings: [Setting]) -> Text {
  settings.map(setting => "{setting.key}={setting.value}").join(" ")
}
