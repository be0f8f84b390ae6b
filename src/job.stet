// A job, and the reasons that it exists.

import ./matrix { Place }

// What gave a key its value.
pub type Source =
  // The key is an axis, and this file lists the value.
  | axis(Text)
  // The value is from this include entry.
  | include(Place)

// One of a job's keys, with its value and where that came from.
pub data Setting { key: Text, value: Text, source: Source }

// Why a job exists.
pub type Kind =
  // It's a combination of axis values that wasn't excluded.
  | combination
  // It's an include entry that fitted no combination.
  | standalone

// One job for the runner.
pub data Job {
  kind: Kind,
  // Each key once. A combination's axes come first, in their order.
  settings: List<Setting>,
  // The includes that made or fitted this job, in the order that they were applied.
  includes: List<Place>,
}
