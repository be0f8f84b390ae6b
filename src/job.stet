// A job, and the reasons that it exists.

import ./matrix { Place }
import ./quoting { word }

// What gave a key its value.
pub type Source =
  // The key is an axis, and this file lists the value.
  | axis(Text)
  // The value is from this include entry.
  | include(Place)
  // The job lacked the key, and this file gives the default.
  | default(Text)

// One of a job's keys, with its value and where that came from.
pub data Setting { key: Text, value: Text, source: Source }

// Why a job exists.
pub type Kind =
  // It's a combination of axis values that wasn't excluded.
  | combination
  // It's an include entry that fitted no combination.
  | standalone

// One job for the runner.
pub data Job {
  kind: Kind,
  // The file of the variant that this is a combination in. A job of its own has none, and nor does
  // any job of a project without variants.
  variant: Text? = none,
  // Each key once. A combination's axes come first, in their order, and defaults come last.
  settings: List<Setting>,
  // The includes that made or fitted this job, in the order that they were applied.
  includes: List<Place>,
}

// Returns the job's value for `key`, or none if it has no such key.
export fn Job.value(self, key: Str) -> Text? {
  claim (result is none) == @settings.all(setting => setting.key != key)
  claim if result is some(value) {
    any setting in @settings { setting.key == key and setting.value == value }
  }

  @settings.first_where(setting => setting.key == key)?.value
}

// Says why the job exists, for a developer to read. The first line names the job, and those below
// it say where each value came from.
export fn Job.explain(self) -> Text {
  var lines: List<Text> = [@settings.map(setting => setting.pair()).join(" ")]
  lines.push(match @kind {
    :combination if @variant is some(file) => "  a combination of the axes, in variant {word(file)}"
    :combination => "  a combination of the axes"
    :standalone => "  a job of its own, since its include fits no combination"
  })

  for setting in @settings {
    lines.push("  {setting.pair()} from {source_text(setting.source)}")
  }

  for place in @includes {
    if not @settings.any(setting => setting.source == :include(place)) {
      lines.push("  {source_text(:include(place))} also fits, but none of the values is from it")
    }
  }

  lines.join("\n")
}

fn Setting.pair(self) -> Text { "{word(@key)}={word(@value)}" }

fn source_text(source: Source) -> Text {
  match source {
    :axis(file) => "an axis in {word(file)}"
    :include(place) => "include[{place.index}] in {word(place.file)}"
    :default(file) => "a default in {word(file)}"
  }
}
