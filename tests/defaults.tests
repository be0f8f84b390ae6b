// Expands whole projects that have defaults.

import system { FakeDisk }
import ../src/helpers { lines }
import ../src/matrix { Place }
import ./repo { jobs, write }

with Fs, Disk, FileInfo, FileControl = FakeDisk.new()

test "a later file's default wins, and an include wins over both" {
  write(
    "m.json",
    `{"import": ["base.json"], "axes": {"os": ["linux", "windows"]}, "defaults": {"timeout": 30}, `
      + `"include": [{"os": "windows", "timeout": 90}, {"os": "freebsd"}]}`,
  )
  write("base.json", `{"defaults": {"timeout": 10, "retries": 1}}`)
  expect lines(jobs()) == [
    "os=linux timeout=30 retries=1",
    "os=windows timeout=90 retries=1",
    "os=freebsd timeout=30 retries=1",
  ]
  expect not jobs()[1].explain().contains("a default in m.json")
  expect jobs()[2].explain() == """
    os=freebsd timeout=30 retries=1
      a job of its own, since its include fits no combination
      os=freebsd from include[1] in m.json
      timeout=30 from a default in m.json
      retries=1 from a default in base.json
    """
}

test "a default that names an axis matters only to the jobs that lack it" {
  write(
    "m.json",
    `{"axes": {"os": ["linux"], "cc": ["gcc", "clang"]}, `
      + `"defaults": {"os": "linux", "cc": "gcc"}, "include": [{"cc": "gcc-15"}]}`,
  )
  expect lines(jobs()) == ["os=linux cc=gcc", "os=linux cc=clang", "cc=gcc-15 os=linux"]
  expect jobs()[..2].all(job => job.settings.all(setting => setting.source == :axis("m.json")))
  expect jobs()[2].kind == :standalone
}

test "a default plays no part in fitting or excluding" {
  parts = `"axes": {"os": ["linux"]}, "defaults": {"shell": "sh"}, "include": [{"shell": "bash"}]`
  write("m.json", "\{{parts}}")
  expect lines(jobs()) == ["os=linux shell=bash"]
  write("m.json", "\{{parts}, \"exclude\": [\{\"shell\": \"sh\"}]}")
  expect jobs() fails :unknown_axis(Place { file: "m.json", index: 0 }, "shell")
}

test "defaults alone make no job, and empty ones change none" {
  write("m.json", `{"defaults": {"timeout": 30}}`)
  expect jobs().is_empty()
  write(
    "m.json",
    each(
      `{"axes": {"os": ["linux"]}, "defaults": {}}`,
      `{"axes": {"os": ["linux"]}, "defaults": null}`,
    ),
  )
  expect lines(jobs()) == ["os=linux"]
}

test "a file with bad defaults is malformed" {
  bad = each(`[{"timeout": 30}]`, `{"timeout": null}`, `{"flags": ["-g"]}`)
  write("m.json", "\{\"defaults\": {bad}}")
  expect jobs() fails :malformed("m.json", _)
}

test "an empty value is still a value, so no default replaces it" {
  write(
    "m.json",
    `{"axes": {"a": [""]}, "include": [{"b": ""}], "defaults": {"a": 1, "b": 2, "c": ""}}`,
  )
  expect lines(jobs()) == ["a= b= c="]
}

test "shared defaults reach every variant, and the jobs of their own" {
  write("m.json", `{"variants": ["a.json", "b.json"], "defaults": {"timeout": 30}}`)
  write("a.json", `{"axes": {"os": ["linux"]}, "include": [{"os": "alpine"}]}`)
  write("b.json", `{"axes": {"os": ["windows"]}, "include": [{"timeout": 60}]}`)
  expect lines(jobs()) == ["os=linux timeout=30", "os=windows timeout=60", "os=alpine timeout=30"]
  expect jobs().map(job => job.variant else "-") == ["a.json", "b.json", "-"]
  expect jobs()[2].kind == :standalone
}

test "a variant's defaults override the shared ones, and reach no other variant" {
  write("m.json", `{"variants": ["a.json", "b.json"], "defaults": {"timeout": 30, "cc": "cl"}}`)
  write("a.json", `{"axes": {"os": ["linux"], "cc": ["gcc"]}}`)
  write("b.json", `{"axes": {"os": ["windows"]}, "defaults": {"shell": "pwsh", "timeout": 60}}`)
  expect lines(jobs()) == ["os=linux cc=gcc timeout=30", "os=windows timeout=60 cc=cl shell=pwsh"]
  expect jobs()[1].settings[1..].map(setting => setting.source)
    == [:default("b.json"), :default("m.json"), :default("b.json")]
}

test "a job of its own gets the defaults that all of its include's variants have" {
  exclusions = each(`[]`, `[{"os": "windows"}]`)
  write(
    "m.json",
    `{"variants": ["linux.json", "mac.json", "win.json"], "defaults": {"timeout": 30}, `
      + `"include": [{"os": "dos"}], "exclude": `
      + "{exclusions}}",
  )
  write("unix.json", `{"defaults": {"shell": "sh"}, "include": [{"os": "bsd"}]}`)
  write(
    "linux.json",
    `{"import": ["unix.json"], "axes": {"os": ["linux"]}, "defaults": {"timeout": 10}, `
      + `"include": [{"os": "alpine"}]}`,
  )
  write("mac.json", `{"import": ["unix.json"], "axes": {"os": ["mac"]}, "defaults": {"sdk": 15}}`)
  write("win.json", `{"axes": {"os": ["windows"]}, "defaults": {"shell": "pwsh"}}`)
  expect lines(jobs()).last_items(3)
    == ["os=dos timeout=30", "os=bsd timeout=30 shell=sh", "os=alpine timeout=10 shell=sh"]
}

test "a job of its own merges the files as the first of its variants does" {
  write("m.json", `{"variants": ["a.json", "b.json"], "include": [{"task": "lint"}]}`)
  write("a.json", `{"import": ["x.json", "y.json"]}`)
  write("b.json", `{"import": ["y.json", "x.json"]}`)
  write("x.json", `{"defaults": {"x": 1, "timeout": 10}}`)
  write("y.json", `{"defaults": {"y": 1, "timeout": 20}}`)
  expect lines(jobs()) == ["task=lint x=1 timeout=20 y=1"]
}

test "a default can complete a job of its own into a combination that was excluded" {
  write(
    "m.json",
    `{"axes": {"os": ["linux"], "cc": ["gcc", "clang"]}, "defaults": {"os": "linux"}, `
      + `"exclude": [{"os": "linux", "cc": "gcc"}], "include": [{"cc": "gcc"}]}`,
  )
  expect lines(jobs()) == ["os=linux cc=clang", "cc=gcc os=linux"]
}

test "a default in a file that only a variant imports beats the top-level file's" {
  write("m.json", `{"variants": ["a.json"], "defaults": {"timeout": 30}}`)
  write("a.json", `{"import": ["base.json"], "axes": {"os": ["linux"]}}`)
  write("base.json", `{"defaults": {"timeout": 10}}`)
  expect lines(jobs()) == ["os=linux timeout=10"]
}
