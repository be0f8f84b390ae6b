import ./fragment
import ./helpers { axis, entries, lines, place, variant_lines, with_variants, without_variants }
import ./matrix { Matrix }

fn jobs_in(matrix: Matrix) -> List<Job> { jobs_of(merging.merge(without_variants([matrix]))) }

fn two_by_two(exclusions: [Text], includes: [Text]) -> List<Job> {
  jobs_in(Matrix {
    axes: [axis("os", "linux mac"), axis("cc", "gcc clang")],
    exclusions: entries(exclusions),
    includes: entries(includes),
  })
}

test "an include adds its extra keys to every combination that it fits, and makes no job" {
  expect lines(two_by_two([], ["os=linux coverage=on"])) == [
    "os=linux cc=gcc coverage=on",
    "os=linux cc=clang coverage=on",
    "os=mac cc=gcc",
    "os=mac cc=clang",
  ]
}

test "an include that would change an axis value of each combination is a job of its own" {
  jobs = two_by_two([], ["os=bsd cc=gcc slow=yes"])
  expect jobs[..4] == two_by_two([], [])
  expect lines(jobs[4..]) == ["os=bsd cc=gcc slow=yes"]
  expect jobs[4].kind == :standalone and jobs[4].includes == [place(0)]
  expect jobs[4].settings.all(setting => setting.source == :include(place(0)))
}

test "exclusions come first, so an include can bring a combination back, as a job of its own" {
  jobs = two_by_two(["os=mac"], ["os=mac cc=gcc", "cache=on"])
  expect lines(jobs) == ["os=linux cc=gcc cache=on", "os=linux cc=clang cache=on", "os=mac cc=gcc"]
  expect jobs[2].kind == :standalone
}

test "a later include replaces an extra value, and the job says which one set it" {
  job = two_by_two([], ["level=1 cache=on", "os=mac level=2", "os=linux level=3", "cc=gcc"])[0]
  expect job.kind == :combination and job.includes == [place(0), place(2), place(3)]
  expect job.settings == [
    Setting { key: "os", value: "linux", source: :axis("ci.json") },
    Setting { key: "cc", value: "gcc", source: :axis("ci.json") },
    Setting { key: "level", value: "3", source: :include(place(2)) },
    Setting { key: "cache", value: "on", source: :include(place(0)) },
  ]
}

test "the includes of several files keep their order and their places" {
  layout = without_variants([
    fragment.parse("a.json", `{"axes": {"os": ["mac"]}, "include": [{"x": 1}, {"x": 2}]}`).matrix,
    fragment.parse("b.json", `{"include": [{"x": 3}]}`).matrix,
  ])
  job = jobs_of(merging.merge(layout))[0]
  expect job.includes.map(each => "{each.file} {each.index}")
    == ["a.json 0", "a.json 1", "b.json 0"]
}

test "an include that fits nothing isn't extended by another, or merged with its twin" {
  jobs = two_by_two([], ["os=bsd", "os=bsd slow=yes", "os=bsd"])
  expect lines(jobs[4..]) == ["os=bsd", "os=bsd slow=yes", "os=bsd"]
}

test "with no combinations, each include is a job" {
  expect lines(jobs_in(Matrix { includes: entries(["task=lint", "task=docs"]) }))
    == ["task=lint", "task=docs"]
  expect lines(two_by_two(["os=linux", "os=mac"], ["cache=on"])) == ["cache=on"]
  expect jobs_in(Matrix {}).is_empty()
}

fn jobs_with_variants(matrices: [Matrix], own: [List<Int>]) -> List<Job> {
  jobs_of(merging.merge(with_variants(matrices, own)))
}

test "each variant has its own combinations, and its entries touch no other's" {
  matrices = [
    Matrix { axes: [axis("build", "debug release")], includes: entries(["timeout=30"]) },
    Matrix { exclusions: entries(["build=debug"]), includes: entries(["timeout=60"]) },
    Matrix {},
  ]
  expect variant_lines(jobs_with_variants(matrices, [[1], [2]])) == [
    "v0: build=release timeout=60",
    "v1: build=debug timeout=30",
    "v1: build=release timeout=30",
  ]
}

test "an include is one job of its own, and only if it fits in none of its variants" {
  matrices = [
    Matrix { includes: entries(["os=mac arm=yes", "os=bsd"]) },
    Matrix { axes: [axis("os", "mac")], includes: entries(["os=linux"]) },
    Matrix { axes: [axis("os", "linux")], includes: entries(["os=mac"]) },
    Matrix { includes: entries(["os=plan9"]) },
  ]
  expect variant_lines(jobs_with_variants(matrices, [[3, 2], [1, 3]])) == [
    "v0: os=linux", "v1: os=mac arm=yes", "-: os=bsd", "-: os=plan9", "-: os=mac", "-: os=linux",
  ]
}

test "an entry removes nothing and fits nothing in a variant that lacks one of its axes" {
  matrices = [
    Matrix {
      exclusions: entries(["toolset=v142", "cc=gcc toolset=v143"]),
      includes: entries(["toolset=v143 sdk=11", "cc=gcc toolset=v143"]),
    },
    Matrix { axes: [axis("cc", "gcc")] },
    Matrix { axes: [axis("toolset", "v142 v143")] },
  ]
  expect variant_lines(jobs_with_variants(matrices, [[1], [2]]))
    == ["v0: cc=gcc", "v1: toolset=v143 sdk=11", "-: cc=gcc toolset=v143"]
}

test "an axis of a variant that an include doesn't apply to is only an extra key to it" {
  matrices = [
    Matrix {},
    Matrix { axes: [axis("cc", "gcc")], includes: entries(["toolset=gnu"]) },
    Matrix { axes: [axis("toolset", "v143")] },
  ]
  expect variant_lines(jobs_with_variants(matrices, [[1], [2]]))
    == ["v0: cc=gcc toolset=gnu", "v1: toolset=v143"]
}

test "an own include makes no job once all of its variants are switched off, but a shared one does" {
  matrices = [
    Matrix { exclusions: entries(["os=windows"]), includes: entries(["task=lint"]) },
    Matrix { axes: [axis("os", "windows")], includes: entries(["shell=pwsh", "os=dos"]) },
    Matrix { axes: [axis("os", "linux")] },
    Matrix { includes: entries(["os=bsd"]) },
  ]
  expect variant_lines(jobs_with_variants(matrices, [[3, 1]])) == ["-: task=lint"]
  expect variant_lines(jobs_with_variants(matrices, [[3, 1], [3, 2]]))
    == ["v1: os=linux task=lint", "-: os=bsd"]

  // A variant with no axes has no combinations either, but it isn't switched off.
  expect variant_lines(jobs_with_variants(matrices, [[3, 1], [3]])) == ["-: task=lint", "-: os=bsd"]
}

test "an exclusion never sees a value that an include adds" {
  matrices = [
    Matrix { exclusions: entries(["os=mac cc=clang"]) },
    Matrix { axes: [axis("os", "linux"), axis("cc", "gcc")] },
    Matrix { axes: [axis("os", "mac")], includes: entries(["cc=clang"]) },
  ]
  expect variant_lines(jobs_with_variants(matrices, [[1], [2]]))
    == ["v0: os=linux cc=gcc", "v1: os=mac cc=clang"]
}
