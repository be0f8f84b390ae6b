// Switches the project folder from one release to another, at any point in a call.

import file_details
import io
import system { At, FakeDisk }
import ../matrix_merger
import ../src/helpers { lines }
import ../src/job { Job }

with Fs, Disk, FileInfo, FileControl = FakeDisk.new()

// Swaps `current` and `next` just before each look at the disk that `switch_at` has the number of.
type Deployment { switch_at: List<Int>, looks: Int = 0 }

fn Deployment.look(edit self) {
  if @switch_at.has(@looks) {
    here = io.Folder.open_to_edit(".") catch error { panic("{error}") }
    outcome = FileControl.swap_in(here.handle, "current", here.handle, "next")
    if outcome is not :done { panic("the fake disk can swap names") }
  }

  @looks += 1
}

Deployment is Fs {
  fn read(edit self, at: At, max_bytes: Int) -> Fs.read {
    @look()
    Fs.read(at, max_bytes)
  }

  forward begin, write, list, list_with_stat, stat_path, prefetch
  forward mkdir, mkdir_above, rename, remove
}

Deployment is FileInfo {
  fn stat(edit self, at: At, follow: Bool) -> FileInfo.stat {
    @look()
    FileInfo.stat(at, follow)
  }

  forward stat_of, id_of, open_parent, read_folder, read_names, read_link_in, disk_space
  forward get_attribute, read_attributes, check_access, has_writer_in, real_path_of
  forward take_cause, forget_causes, are_new_files_private
}

// Every file and link of a release leaves its mark on the one job, so any mix of two shows.
fn write_release(folder: Str, project: Str, release: Int) {
  Fs.write_file(
    "{folder}/m.json",
    `{"import": ["near", "far"], "variants": ["v.json"], "defaults": {"top": ` + "{release}}}",
  )
  Fs.write_file("{folder}/v.json", "\{\"axes\": \{\"variant\": [{release}]}}")
  for link in ["near", "far"] {
    for number in 1..=2 {
      contents = "\{\"axes\": \{\"{link}\": [\"{number}.{release}\"]}}"
      Fs.write_file("{folder}/{link}{number}", contents)
    }
  }

  link("near{release}", "{folder}/near")
  link("/here/{project}/far{release}", "{folder}/far")
}

fn link(target: Str, at: Str) {
  file_details.make_symlink(system.any_path(target), system.any_path(at))
}

fn jobs_during_switches(project: Str, switch_at: List<Int>) -> List<Job> {
  with Fs, FileInfo = Deployment { switch_at } { matrix_merger.expand(project, "m.json") }
}

const first: List<Text> = ["near=1.1 far=1.1 variant=1 top=1"]
const second: List<Text> = ["near=2.2 far=2.2 variant=2 top=2"]

type Look = Int where 0 <= it < 40

test "however often the link is switched, the jobs are those of one release" (
  switch_at: List<Look>,
  is_subfolder: Bool,
) {
  below = if is_subfolder { "/ci" } else { "" }
  write_release("r1{below}", "current{below}", 1)
  write_release("r2{below}", "current{below}", 2)
  link("r1", "current")
  link("r2", "next")
  expect lines(jobs_during_switches("current{below}", [])) == first
  jobs = jobs_during_switches("current{below}", switch_at.map(look => Int(look)))
  expect [first, second].has(lines(jobs))
}

test "if the folder itself is replaced, the jobs are those of one release, or it's refused" {
  below = each("", "/ci")
  write_release("current{below}", "current{below}", 1)
  write_release("next{below}", "current{below}", 2)
  jobs = jobs_during_switches("current{below}", [each(0..40)]) catch :unreadable(_, :changed) {
    return
  }

  expect [first, second].has(lines(jobs))
}
