// Turns a matrix into its jobs, by applying the includes to what the exclusions left.

import ./combinations
import ./job { Job, Setting }
import ./matrix { Entry, Matrix, Place }

// Returns a job for each combination, and then one for each include that fits none of them.
pub fn jobs_of(matrix: Matrix) -> List<Job> {
  remaining = combinations.remaining(matrix.axes, matrix.exclusions)
  unfitted = matrix.includes.filter(entry => not remaining.any(each => fits(entry, each)))
  var jobs = remaining.map(combination => extended(combination, matrix.includes))
  jobs.append(unfitted.map(entry => standalone(entry)))
  jobs
}

// An include fits a combination unless it would change one of its axis values.
fn fits(entry: Entry, combination: [Setting]) -> Bool {
  combination.all(setting => (entry.values.get(setting.key) else setting.value) == setting.value)
}

fn extended(combination: [Setting], includes: [Entry]) -> Job {
  var extras = Map<Text, Setting>(), places = List<Place>()
  for entry in includes {
    if not fits(entry, combination) { continue }
    places.push(entry.place)
    for key, value in entry.values {
      if combination.any(setting => setting.key == key) { continue }
      extras[key] = Setting { key, value, source: :include(entry.place) }
    }
  }

  Job { kind: :combination, settings: combination + extras.values(), includes: places }
}

fn standalone(entry: Entry) -> Job {
  settings = entry.values.map((key, value) => Setting { key, value, source: :include(entry.place) })
  Job { kind: :standalone, settings, includes: [entry.place] }
}
