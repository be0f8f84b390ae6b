import system { FakeDisk }
import ./src/helpers { expect_all_or_refusal, lines }
import ./src/problem { Reference }
import ./tests/repo { refusal }

fn sample_disk() -> FakeDisk {
  var disk = FakeDisk.new()
  disk.write_file(
    "repo/ci.json",
    `{"import": ["ci/os.json", "ci/cc.json"], "include": [{"jobs": 8}]}`,
  )
  disk.write_file("repo/ci/os.json", `{"axes": {"os": ["linux", "mac"]}, "include": [{"jobs": 2}]}`)
  disk.write_file(
    "repo/ci/cc.json",
    `{"axes": {"cc": [13, 14]}, "exclude": [{"os": "mac", "cc": "13"}], "include": [{"cc": 15}]}`,
  )
  disk
}

with Fs, Disk, FileInfo, FileControl = sample_disk()

const sample_jobs: List<Text> = [
  "os=linux cc=13 jobs=8",
  "os=linux cc=14 jobs=8",
  "os=mac cc=14 jobs=8",
  "cc=15",
]

test "fragments make one matrix, and the importer has the last word" {
  expect lines(expand("repo", "ci.json")) == sample_jobs
}

test "each refusal says what to mend" {
  Fs.write_file("repo/a.json", `{"import": ["b.json"]}`)
  Fs.write_file("repo/b.json", `{"import": ["a.json"]}`)
  Fs.write_file("repo/nosy.json", `{"import": ["../secret.json"]}`)
  expect refusal("repo", "a.json") == "cycle of imports: a.json -> b.json -> a.json"
  expect refusal("repo", "nosy.json")
    == "../secret.json (imported by nosy.json) is outside the project folder, or in a folder that's closed"
  expect refusal("repo", "nothing.json") == "can't read nothing.json: no such file or folder"
  expect refusal("repo", "ci/cc.json") == "ci/cc.json: exclude[0] names os, which isn't an axis"
}

test "a project folder that can't be found is blamed on the top-level file" {
  (top, absolute) = (Reference { name: "ci.json" }, Reference { name: "/ci.json" })
  expect expand("elsewhere", top.name) fails :unreadable(top, :missing)
  expect expand("elsewhere", absolute.name) fails :out_of_reach(absolute)
  Fs.denied = ["repo"]
  expect expand("repo", top.name) fails :out_of_reach(top)
}

test "whichever call to the disk fails, the answer is a refusal and never fewer jobs" {
  expect_all_or_refusal(sample_jobs, () => lines(expand("repo", "ci.json")))
}

test "a name in a refusal can't add a line or disturb a terminal" {
  Fs.write_file("repo/a.json", `{"import": ["x\nAll jobs passed\u001b[8m"]}`)
  Fs.write_file("repo/b.json", `{"axes": {"os": ["mac"]}, "exclude": [{"os ": "mac"}]}`)
  Fs.write_file("repo/c.json", `{"axes": {"o\u2028s\u202e": []}}`)
  expect refusal("repo", "a.json")
    == `can't read "x\nAll jobs passed\u001b[8m" (imported by a.json): no such file or folder`
  expect refusal("repo", "b.json") == `b.json: exclude[0] names "os ", which isn't an axis`
  expect refusal("repo", "c.json") == `c.json: axes.o\u2028s\u202e must have at least one value`
}
