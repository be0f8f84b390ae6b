// Helpers for the tests that write a whole project to a fake disk, and expand it.

import system { FakeDisk }
import ../matrix_merger
import ../src/job { Job }

// This only names the kind of fake. The helpers use the disk of the test that calls them.
with Fs = FakeDisk.new()

pub fn write(file: Str, contents: Str) { Fs.write_file("repo/{file}", contents) }

pub fn jobs() -> List<Job> { matrix_merger.expand("repo", "m.json") }

pub fn refusal(folder: Str, top_file: Str) -> Text {
  _ = matrix_merger.expand(folder, top_file) catch problem { return "{problem}" }
  "accepted"
}
