// Whole projects that each pin down a rule which is easy to change by accident.

import file_details
import io
import json
import system { FakeDisk }
import ../matrix_merger
import ../src/helpers { lines, variant_lines }
import ../src/matrix { Place }
import ./repo { jobs, refusal, write }

with Fs, Disk, FileInfo, FileControl = FakeDisk.new()

test "on a file's first line a syntax error gives its byte, and later its line and column" {
  broken = `{"axes":{"os":["a" "b"]}}`
  write("m.json", broken)
  expect refusal("repo", "m.json") == "m.json: must be JSON, but has a syntax error at byte 19"
  write("m.json", "\n{broken}")
  expect refusal("repo", "m.json")
    == "m.json: must be JSON, but has a syntax error at line 2, column 20"
}

test "values are compared as their text" {
  write(
    "m.json",
    `{"axes": {"py": [3.10, 3.1, "3.10"], "lto": [true, false]}, `
      + `"exclude": [{"py": "3.1", "lto": "true"}], "include": [{"py": 3.100}]}`,
  )
  expect lines(jobs()) == ["py=3.10 lto=true", "py=3.10 lto=false", "py=3.1 lto=false", "py=3.100"]
  expect jobs()[3].kind == :standalone
}

test "a shared exclusion and a variant's own can switch it off between them" {
  write(
    "m.json",
    `{"variants": ["a.json", "b.json"], "axes": {"build": ["debug", "release"]}, `
      + `"exclude": [{"build": "debug", "os": "mac"}]}`,
  )
  write("a.json", `{"axes": {"os": ["linux"]}}`)
  write(
    "b.json",
    `{"axes": {"os": ["mac"]}, "exclude": [{"build": "release"}], "include": [{"os": "ios"}]}`,
  )
  on_linux: List<Text> = ["a.json: build=debug os=linux", "a.json: build=release os=linux"]
  expect variant_lines(jobs()) == on_linux

  write("b.json", `{"axes": {"os": ["mac"]}, "include": [{"os": "ios"}]}`)
  expect variant_lines(jobs()) == on_linux + ["b.json: build=release os=mac", "-: os=ios"]
}

test "a job of its own gets the defaults of a file that only two of 200 variants have" {
  names = List.filled_by(200, n => "v{n}")
  for name in names { write(name, `{}`) }
  write(
    "m.json",
    "\{\"variants\": {json.encode(names)}, "
      + `"axes": {"os": ["linux"]}, "defaults": {"timeout": 30}}`,
  )
  write("v0", `{"import": ["pair"], "defaults": {"timeout": 10}}`)
  write("v199", `{"import": ["pair"]}`)
  write("pair", `{"include": [{"os": "bsd"}], "defaults": {"pool": "p"}}`)

  found = variant_lines(jobs())
  expect found[0] == "v0: os=linux timeout=10 pool=p"
  expect found[1..199] == names[1..199].map(name => "{name}: os=linux timeout=30")
  expect found[199..] == ["v199: os=linux timeout=30 pool=p", "-: os=bsd timeout=30 pool=p"]
}

test "a hard link is another file, and a symbolic link isn't" {
  write("m.json", `{"import": ["a.json", "b.json"]}`)
  write("a.json", `{"include": [{"task": "lint"}]}`)
  (in_a, in_b) = (Place { file: "a.json", index: 0 }, Place { file: "b.json", index: 0 })

  file_details.make_hard_link("repo/a.json", "repo/b.json")
  expect lines(jobs()) == ["task=lint", "task=lint"]
  expect jobs().flat_map(job => job.includes) == [in_a, in_b]

  io.remove("repo/b.json")
  file_details.make_symlink("a.json", "repo/b.json")
  expect lines(jobs()) == ["task=lint"] and jobs()[0].includes == [in_a]
}

test "a link may lead through the caller's name for the folder, but not out and back in" {
  Fs.write_file("r1/m.json", `{"variants": ["v.json"]}`)
  Fs.write_file("r1/ci/mac.json", `{"import": ["os.json"]}`)
  Fs.write_file("r1/ci/os.json", `{"axes": {"os": ["mac"]}}`)
  file_details.make_symlink("r1", "current")

  file_details.make_symlink("/here/current/ci/mac.json", "r1/v.json")
  expect variant_lines(matrix_merger.expand("current", "m.json")) == ["ci/mac.json: os=mac"]

  io.remove("r1/v.json")
  file_details.make_symlink("/here/current/../r1/ci/mac.json", "r1/v.json")
  expect refusal("current", "m.json")
    == "v.json (imported by m.json) is outside the project folder, or in a folder that's closed"
}
