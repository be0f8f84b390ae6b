// Turns a matrix into its jobs, by applying the includes to what the exclusions left.

import ./combinations { Combination }
import ./job { Job, Setting }
import ./matrix { Entry, Matrix }
import ./rules {
  are_extras, ends_with_own_jobs, fits_nothing, fitting, has_each_combination, has_each_key_once,
  has_each_unfitted_include, has_key, has_no_other_jobs, has_no_repeats, is_from_last,
  is_job_of_combination, is_job_of_entry, is_wanted, loses_no_include, repeats_no_combination,
  would_overwrite,
}

// Returns a job for each combination, and then one for each include that fits none of them.
pub fn jobs_of(matrix: Matrix) -> List<Job> {
  claim has_each_combination(result, matrix)
  claim has_each_unfitted_include(result, matrix)
  claim has_no_other_jobs(result, matrix)
  claim ends_with_own_jobs(result, matrix)
  claim loses_no_include(result, matrix)
  claim if has_no_repeats(matrix.axes) { repeats_no_combination(result, matrix) }
  claim if has_no_repeats(matrix.axes) {
    every job in result { has_each_key_once(job.settings) }
  }

  remaining = combinations.remaining(matrix.axes, matrix.exclusions)
  unfitted = matrix.includes.filter(entry => not remaining.any(each => fits(entry, each)))
  prove every entry in unfitted { matrix.includes.has(entry) and fits_nothing(entry, matrix) }
  prove every entry in matrix.includes {
    fits_nothing(entry, matrix) == not remaining.any(each => fits(entry, each))
  }

  prove identical(unfitted, matrix.includes.filter(entry => fits_nothing(entry, matrix)))
  var jobs = remaining.map(combination => extended(combination, matrix.includes))
  prove every i in 0..jobs.size {
    is_wanted(remaining[i], matrix.axes, matrix.exclusions)
      and is_job_of_combination(jobs[i], remaining[i], matrix.includes)
  }

  jobs.append(unfitted.map(entry => standalone(entry)))
  prove every i in 0..jobs.size {
    if i < remaining.size {
      is_job_of_combination(jobs[i], remaining[i], matrix.includes)
    } else {
      is_job_of_entry(jobs[i], unfitted[i - remaining.size])
    }
  }

  prove every entry in matrix.includes {
    any job in jobs { job.includes.has(entry.place) }
  } by {
    if remaining.find_where(each => not would_overwrite(entry, each)) is some(i) {
      prove fitting(matrix.includes, remaining[i]).has(entry)
      prove jobs[i].includes.has(entry.place)
    }
  }

  jobs
}

// An include fits a combination unless it would change one of its axis values.
fn fits(entry: Entry, combination: [Setting]) -> Bool {
  claim result == not would_overwrite(entry, combination)

  combination.all(setting => (entry.values.get(setting.key) else setting.value) == setting.value)
}

fn extended(combination: [Setting], includes: [Entry]) -> Job {
  claim is_job_of_combination(result, combination, includes)

  applied = includes.filter(entry => fits(entry, combination))
  Job {
    kind: :combination,
    settings: combination + extras_from(applied, combination),
    includes: applied.map(entry => entry.place),
  }
}

// Returns the entries' keys that aren't axes. Where several have a key, the last one sets it.
fn extras_from(entries: [Entry], combination: [Setting]) -> List<Setting> {
  claim are_extras(result, combination, entries)

  var extras = Map<Text, Setting>()
  for at, entry in entries {
    invariant every key, extra in extras {
      extra.key == key and not has_key(combination, key) and is_from_last(extra, entries[..at])
    }

    invariant every earlier in entries[..at] {
      every key, _ in earlier.values { has_key(combination, key) or extras.has(key) }
    }

    add_extras(edit extras, entry, combination)
  }

  extras.values()
}

fn add_extras(edit extras: Map<Text, Setting>, entry: Entry, combination: [Setting]) {
  claim every key: Text {
    if entry.values.get(key) is some(value) and not has_key(combination, key) {
      extras.get(key) == Setting { key, value, source: :include(entry.place) }
    } else {
      extras.get(key) == (old extras).get(key)
    }
  }

  for key, value in entry.values {
    if combination.any(setting => setting.key == key) { continue }
    extras[key] = Setting { key, value, source: :include(entry.place) }
  }
}

fn standalone(entry: Entry) -> Job {
  claim is_job_of_entry(result, entry)

  settings = entry.values.map((key, value) => Setting { key, value, source: :include(entry.place) })
  Job { kind: :standalone, settings, includes: [entry.place] }
}
