// Expands whole projects that have variants.

import file_details
import system { FakeDisk }
import ../src/helpers { expect_all_or_refusal, variant_lines }
import ../src/matrix { Place }
import ../src/problem { Reference }
import ./repo { jobs }

with Fs, Disk, FileInfo, FileControl = two_systems()

fn two_systems() -> FakeDisk {
  var disk = FakeDisk.new()
  disk.write_file(
    "repo/m.json",
    `{"variants": ["ci/linux.json", "ci/win.json"], "axes": {"build": ["debug", "release"]}, `
      + `"include": [{"timeout": 30}]}`,
  )
  disk.write_file("repo/ci/linux.json", `{"axes": {"os": ["linux"], "cc": ["gcc", "clang"]}}`)
  disk.write_file(
    "repo/ci/win.json",
    `{"axes": {"os": ["windows"], "toolset": ["v142", "v143"]}, `
      + `"exclude": [{"build": "debug", "toolset": "v142"}], `
      + `"include": [{"shell": "pwsh", "timeout": 60}]}`,
  )
  disk
}

const seven_jobs: List<Text> = [
  "ci/linux.json: build=debug os=linux cc=gcc timeout=30",
  "ci/linux.json: build=debug os=linux cc=clang timeout=30",
  "ci/linux.json: build=release os=linux cc=gcc timeout=30",
  "ci/linux.json: build=release os=linux cc=clang timeout=30",
  "ci/win.json: build=debug os=windows toolset=v143 timeout=60 shell=pwsh",
  "ci/win.json: build=release os=windows toolset=v142 timeout=60 shell=pwsh",
  "ci/win.json: build=release os=windows toolset=v143 timeout=60 shell=pwsh",
]

fn contents_of(file: Str) -> Text { Fs.files["repo/{file}"].utf8_lossy() }

fn add_part(file: Str, part: Str) {
  Fs.write_file("repo/{file}", "\{{part}, {contents_of(file)[1..]}")
}

// Adds to the end of the list whose last item ends with `last`.
fn add_after(file: Str, last: Str, items: Str) {
  Fs.write_file("repo/{file}", contents_of(file).replace("{last}]", "{last}, {items}]"))
}

test "each variant keeps its axes and entries to itself" {
  expect variant_lines(jobs()) == seven_jobs
  expect jobs()[4].includes
    == [Place { file: "m.json", index: 0 }, Place { file: "ci/win.json", index: 0 }]
  expect jobs()[4].explain() == """
    build=debug os=windows toolset=v143 timeout=60 shell=pwsh
      a combination of the axes, in variant ci/win.json
      build=debug from an axis in m.json
      os=windows from an axis in ci/win.json
      toolset=v143 from an axis in ci/win.json
      timeout=60 from include[0] in ci/win.json
      shell=pwsh from include[0] in ci/win.json
      include[0] in m.json also fits, but none of the values is from it
    """
}

test "a shared entry may name one variant's axis, and then leaves the others alone" {
  add_part("m.json", `"exclude": [{"cc": "clang"}]`)
  add_after("m.json", "30}", `{"toolset": "v143", "sdk": 11}, {"os": "freebsd"}`)
  expect variant_lines(jobs()) == [
    "ci/linux.json: build=debug os=linux cc=gcc timeout=30",
    "ci/linux.json: build=release os=linux cc=gcc timeout=30",
    "ci/win.json: build=debug os=windows toolset=v143 timeout=60 sdk=11 shell=pwsh",
    "ci/win.json: build=release os=windows toolset=v142 timeout=60 shell=pwsh",
    "ci/win.json: build=release os=windows toolset=v143 timeout=60 sdk=11 shell=pwsh",
    "-: os=freebsd",
  ]
}

test "a variant that's switched off leaves no job behind" {
  add_part("m.json", `"exclude": [{"os": "windows"}]`)
  expect variant_lines(jobs()) == seven_jobs[..4]
}

test "a variant's exclusion removes only its own combinations" {
  add_part("ci/linux.json", `"exclude": [{"build": "debug"}]`)
  expect variant_lines(jobs()) == seven_jobs[2..]
}

test "a variant can't exclude another's axis" {
  add_part("ci/linux.json", `"exclude": [{"toolset": "v142"}]`)
  expect jobs() fails :unknown_axis(Place { file: "ci/linux.json", index: 0 }, "toolset")
}

test "a cycle may run through a variant" {
  add_part("ci/win.json", each(`"import": ["../m.json"]`, `"variants": ["../m.json"]`))
  expect jobs() fails :import_cycle(["m.json", "ci/win.json"])
}

test "a variant can't also be a shared file" {
  add_part("m.json", `"import": ["ci/win.json"]`)
  expect jobs() fails :shared_variant("ci/win.json", "m.json")
}

test "an own file can't list variants" {
  add_part("ci/win.json", `"variants": ["linux.json"]`)
  expect jobs() fails :nested_variants("ci/win.json")
}

test "a variant outside the project folder is refused" {
  Fs.write_file("other.json", "\{}")
  file_details.make_symlink("../other.json", "repo/link.json")
  name = each("../other.json", "/here/other.json", "link.json")
  add_after("m.json", `win.json"`, "\"{name}\"")
  expect jobs() fails :out_of_reach(Reference { name, imported_by: "m.json" })
}

test "variants may have an own file in common, and one that's listed twice counts once" {
  Fs.write_file(
    "repo/m.json",
    `{"variants": ["a.json", "b.json", "./a.json"], "axes": {"py": ["3.12"]}}`,
  )
  Fs.write_file("repo/a.json", `{"import": ["db.json"], "include": [{"tls": true}]}`)
  Fs.write_file("repo/b.json", `{"import": ["db.json"], "axes": {"py": ["3.13"]}}`)
  Fs.write_file(
    "repo/db.json",
    `{"axes": {"db": ["pg"]}, "include": [{"py": "3.13", "jit": true}, {"db": "sqlite"}]}`,
  )
  expect variant_lines(jobs()) == [
    "a.json: py=3.12 db=pg tls=true",
    "b.json: py=3.12 db=pg",
    "b.json: py=3.13 db=pg jit=true",
    "-: db=sqlite",
  ]
}

test "a variant is found from the file that lists it, and named by where it really is" {
  Fs.write_file("repo/m.json", `{"import": ["ci/all.json"]}`)
  Fs.write_file("repo/ci/all.json", `{"variants": ["../alias.json", "linux.json"]}`)
  file_details.make_symlink("ci/linux.json", "repo/alias.json")
  expect variant_lines(jobs())
    == ["ci/linux.json: os=linux cc=gcc", "ci/linux.json: os=linux cc=clang"]
}

test "a missing file comes first, then a cycle, then a misplaced variant, and then an exclusion" {
  add_part("m.json", `"exclude": [{"typo": 1}]`)
  expect jobs() fails :unknown_axis(_, "typo")
  add_part("ci/linux.json", `"variants": ["win.json"]`)
  expect jobs() fails :nested_variants("ci/linux.json")
  add_part("m.json", `"import": ["ci/win.json"]`)
  expect jobs() fails :shared_variant("ci/win.json", "m.json")
  add_after("m.json", `linux.json", "ci/win.json"`, `"m.json"`)
  expect jobs() fails :import_cycle(["m.json"])
  add_after("ci/linux.json", `"win.json"`, `"mac.json"`)
  expect jobs() fails :unreadable(
    Reference { name: "mac.json", imported_by: "ci/linux.json" },
    :missing,
  )
}

test "whichever call to the disk fails, the answer is a refusal and never fewer variants" {
  expect_all_or_refusal(seven_jobs, () => variant_lines(jobs()))
}
