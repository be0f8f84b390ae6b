// Expands whole projects that have defaults.

import system { FakeDisk }
import ../matrix_merger
import ../src/helpers { line_of }
import ../src/job { Job }
import ../src/matrix { Place }

with Fs, Disk, FileInfo, FileControl = FakeDisk.new()

fn write(file: Str, contents: Str) { Fs.write_file("repo/{file}", contents) }

fn jobs() -> List<Job> { matrix_merger.expand("repo", "m.json") }

fn lines() -> List<Text> { jobs().map(job => line_of(job.settings)) }

test "a default plays no part in fitting or excluding" {
  parts = `"axes": {"os": ["linux"]}, "defaults": {"shell": "sh"}, "include": [{"shell": "bash"}]`
  write("m.json", "\{{parts}}")
  expect lines() == ["os=linux shell=bash"]
  write("m.json", "\{{parts}, \"exclude\": [\{\"shell\": \"sh\"}]}")
  expect jobs() fails :unknown_axis(Place { file: "m.json", index: 0 }, "shell")
}

test "defaults alone make no job, and empty ones change none" {
  write("m.json", `{"defaults": {"timeout": 30}}`)
  expect jobs().is_empty()
  write(
    "m.json",
    each(
      `{"axes": {"os": ["linux"]}, "defaults": {}}`,
      `{"axes": {"os": ["linux"]}, "defaults": null}`,
    ),
  )
  expect lines() == ["os=linux"]
}

test "a file with bad defaults is malformed" {
  bad = each(`[{"timeout": 30}]`, `{"timeout": null}`, `{"flags": ["-g"]}`)
  write("m.json", "\{\"defaults\": {bad}}")
  expect jobs() fails :malformed("m.json", _)
}

test "an empty value is still a value, so no default replaces it" {
  write(
    "m.json",
    `{"axes": {"a": [""]}, "include": [{"b": ""}], "defaults": {"a": 1, "b": 2, "c": ""}}`,
  )
  expect lines() == ["a= b= c="]
}

test "a variant's defaults override the shared ones, and reach no other variant" {
  write("m.json", `{"variants": ["a.json", "b.json"], "defaults": {"timeout": 30, "cc": "cl"}}`)
  write("a.json", `{"axes": {"os": ["linux"], "cc": ["gcc"]}}`)
  write("b.json", `{"axes": {"os": ["windows"]}, "defaults": {"shell": "pwsh", "timeout": 60}}`)
  expect lines() == ["os=linux cc=gcc timeout=30", "os=windows timeout=60 cc=cl shell=pwsh"]
  expect jobs()[1].settings[1..].map(setting => setting.source)
    == [:default("b.json"), :default("m.json"), :default("b.json")]
}
