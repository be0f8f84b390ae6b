import io
import system { FakeDisk }

with Fs, Disk, FileInfo, FileControl = FakeDisk.new()

fn project_at(name: Str) -> Project { Project.open(name, "ci.json", text => system.any_path(text)) }

// "repo-secrets" starts with the project's name, to catch a check that only compares prefixes.
fn sample_project() -> Project {
  Fs.write_file("repo/ci.json", "top")
  Fs.write_file("repo/parts/os.json", "systems")
  Fs.write_file("repo/parts/deep/cc.json", "compilers")
  Fs.write_file("repo-secrets/key.json", "secret")
  project_at("repo")
}

fn imported(name: Str) -> Reference { Reference { name, imported_by: "parts/os.json" } }

fn Project.contents_of(self, reference: Reference) -> Text {
  @read(@locate(reference), reference).utf8_lossy()
}

test "the top-level name is relative to the project, and an import to its importer" {
  project = sample_project()
  expect project.contents_of(Reference { name: "parts/os.json" }) == "systems"
  expect project.contents_of(Reference { name: "parts/os.json", imported_by: "ci.json" })
    == "systems"
  expect project.contents_of(imported("deep/cc.json")) == "compilers"
  expect project.contents_of(imported("../ci.json")) == "top"
}

test "a file has one path, however it's spelled" {
  project = sample_project()
  file_details.make_symlink("parts/deep", "repo/shortcut")
  name =
    each("os.json", "./os.json", "deep//../os.json", "../parts/os.json", "../shortcut/../os.json")
  expect project.locate(imported(name)) == "parts/os.json"
}

test "a name that leaves the project is refused, whether or not its file exists" {
  project = sample_project()
  file_details.make_symlink("../../repo-secrets/key.json", "repo/parts/key.json")
  file_details.make_symlink("/here/repo-secrets", "repo/parts/secrets")
  reference = imported(
    each(
      "../../repo-secrets/key.json",
      "../../nothing.json",
      "../../repo/ci.json",
      "/here/repo-secrets/key.json",
      "/os.json",
      "key.json",
      "secrets/key.json",
    )
  )
  expect project.contents_of(reference) fails :out_of_reach(reference)
}

test "a link that's swapped in after a file was located isn't followed out of the project" {
  project = sample_project()
  reference = Reference { name: "ci.json" }
  path = project.locate(reference)
  io.remove("repo/ci.json")
  file_details.make_symlink("../repo-secrets/key.json", "repo/ci.json")
  expect project.read(path, reference) fails :unreadable(reference, :denied)
}

test "what isn't a file is refused with the reason" {
  project = sample_project()
  expect project.contents_of(imported("nothing.json")) fails :unreadable(_, :missing)
  expect project.contents_of(imported(each("deep", ".."))) fails :unreadable(_, :is_folder)
  expect project.contents_of(imported("a\0b")) fails :unreadable(_, :invalid)
}

test "a link with an absolute target is followed if that's inside the project" {
  project = sample_project()
  file_details.make_symlink("/here/repo/ci.json", "repo/parts/top.json")
  expect project.locate(imported("top.json")) == "ci.json"
}

test "so is one that begins with the caller's name for the project, and only as far as it's inside" {
  _ = sample_project()
  file_details.make_symlink("repo", "current")
  file_details.make_symlink("/here/current/parts/deep", "repo/parts/named")
  file_details.make_symlink("/here/repo/parts/named", "repo/real")
  file_details.make_symlink("../real", "repo/parts/relative")
  file_details.make_symlink("/here//current", "repo/parts/top")
  file_details.make_symlink("/here/current/../repo-secrets/key.json", "repo/parts/up")
  file_details.make_symlink("/here/current-secrets", "repo/parts/alike")
  file_details.make_symlink("/here/current/parts/loop", "repo/parts/loop")
  project = project_at(each("current", "./current/", "/here/current"))
  for folder in ["named", "../real", "relative", "top/parts/named/../named"] {
    expect project.locate(imported("{folder}/cc.json")) == "parts/deep/cc.json"
  }

  for name in ["up", "alike", "top/../repo/ci.json", "named/../../../repo-secrets/key.json"] {
    expect project.contents_of(imported(name)) fails :out_of_reach(_)
  }

  expect project.contents_of(imported("named/nothing.json")) fails :unreadable(_, :missing)
  expect project.contents_of(imported("loop")) fails :unreadable(_, :invalid)
}

test "a link that leads to itself is refused" {
  project = sample_project()
  file_details.make_symlink("loop", "repo/parts/loop")
  expect project.contents_of(imported("loop")) fails :unreadable(_, :invalid)
}

test "the root of the file system can't be a project folder" {
  _ = sample_project()
  reference = Reference { name: "here/repo/ci.json" }
  expect project_at(each("/", "/here/..")).contents_of(reference) fails :out_of_reach(reference)
}
