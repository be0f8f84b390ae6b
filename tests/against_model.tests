// Compares `expand` with the model, on drawn projects.

import system { FakeDisk }
import ../matrix_merger
import ../src/matrix { Place }
import ./drawing {
  DrawnFile, seven_files_of, three_files_of, without_unknown_exclusions, write_project,
}
import ./model { File }

with Fs, Disk, FileInfo, FileControl = FakeDisk.new()

test "three files give the model's jobs, in its order and with its sources" (drawn: [File; 3]) {
  project = three_files_of(drawn)
  write_project(project)
  expect matrix_merger.expand("repo", "0") == project.jobs()
}

test "variants give the model's jobs, in its order and with its sources" (drawn: [DrawnFile; 7]) {
  project = without_unknown_exclusions(seven_files_of(drawn))
  write_project(project)
  expect matrix_merger.expand("repo", "0") == project.jobs()
}

test "defaults only add keys to the jobs that there would be without them" (drawn: [DrawnFile; 7]) {
  var project = without_unknown_exclusions(seven_files_of(drawn))
  write_project(project)
  var jobs = matrix_merger.expand("repo", "0")
  for edit job in jobs {
    job.settings.retain(setting => setting.source is not :default(_))
  }

  for edit file in project.files { file.defaults.clear() }
  write_project(project)
  expect matrix_merger.expand("repo", "0") == jobs
}

test "the first exclusion of a key that none of its variants has is refused" (
  drawn: [DrawnFile; 7],
) {
  project = seven_files_of(drawn)
  write_project(project)
  for number in project.variants().flat_map(variant => variant.numbers) {
    for index, row in project.files[number].exclusions {
      if row.first_where(pair => not project.is_axis_for(number, pair.0)) is some(pair) {
        (place, key) = (Place { file: "{number}", index }, "k{pair.0}")
        expect matrix_merger.expand("repo", "0") fails :unknown_axis(place, key)
        return
      }
    }
  }

  expect matrix_merger.expand("repo", "0") == project.jobs()
}
