import ./helpers { place }

fn covered_job() -> Job {
  Job {
    kind: :combination,
    settings: [
      Setting { key: "os", value: "linux", source: :axis("ci/os.json") },
      Setting { key: "coverage", value: "true", source: :include(place(2)) },
    ],
    includes: [place(0), place(2)],
  }
}

test "a value is found by its key" {
  expect covered_job().value("coverage") == "true"
  expect covered_job().value("cc") is none
}

test "a combination shows its axis values and every include that fitted it" {
  expect covered_job().explain() == """
    os=linux coverage=true
      a combination of the axes
      os=linux from an axis in ci/os.json
      coverage=true from include[2] in ci.json
      include[0] in ci.json also fits, but none of the values is from it
    """
}

test "a combination names its variant, with the usual quoting" {
  expect Job { ..covered_job(), variant: "ci/win.json" }.explain().lines()[1]
    == "  a combination of the axes, in variant ci/win.json"
  expect Job { ..covered_job(), variant: "ci/old win.json" }.explain().lines()[1]
    == `  a combination of the axes, in variant "ci/old win.json"`
}

test "a job of its own says so, and odd values are quoted" {
  settings: List<Setting> = [
    Setting { key: "flags", value: "-O2\n-g", source: :include(place(1)) },
    Setting { key: "a b", value: "", source: :include(place(1)) },
  ]
  expect Job { kind: :standalone, settings, includes: [place(1)] }.explain().lines() == [
    `flags="-O2\n-g" "a b"=""`,
    `  a job of its own, since its include fits no combination`,
    `  flags="-O2\n-g" from include[1] in ci.json`,
    `  "a b"="" from include[1] in ci.json`,
  ]
}

test "a default is read as any other value is, and names its file with the usual quoting" {
  var job = covered_job()
  job.settings.push(Setting { key: "timeout", value: "30", source: :default("m.json") })
  job.settings.push(Setting { key: "flags", value: "-O2 -g", source: :default("old ci.json") })
  expect job.value("timeout") == "30"
  expect job.explain().lines()[4..6]
    == [`  timeout=30 from a default in m.json`, `  flags="-O2 -g" from a default in "old ci.json"`]
}
