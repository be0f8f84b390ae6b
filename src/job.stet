// A job, and the reasons that it exists.

import ./matrix { Place }

// What gave a key its value.
pub type Source =
  // The key is an axis, and this file lists the value.
  | axis(Text)
  // The value is from this include entry.
  | include(Place)

// One of a job's keys, with its value and where that came from.
pub data Setting { key: Text, value: Text, source: Source }
