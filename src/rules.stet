// The terms that claims use to state the spec's rules. None of this is built into the library.

import ./job { Job, Setting }
import ./matrix { Axis, AxisValue, Entry, Matrix }

// The setting has one of the axis's values, and names the file that lists it.
pub spec fn is_from_axis(setting: Setting, axis: Axis) -> Bool {
  setting.key == axis.name and any listed in axis.values {
    setting.value == listed.value and setting.source == :axis(listed.file)
  }
}

// The settings are one value of each axis, in order.
pub spec fn is_combination(settings: [Setting], axes: [Axis]) -> Bool {
  settings.size == axes.size and every i in 0..axes.size { is_from_axis(settings[i], axes[i]) }
}

// The settings have all the values of some exclusion.
pub spec fn is_ruled_out(settings: [Setting], exclusions: [Entry]) -> Bool {
  any exclusion in exclusions {
    every key, value in exclusion.values {
      any setting in settings { setting.key == key and setting.value == value }
    }
  }
}

// The settings are a combination that has to run.
pub spec fn is_wanted(settings: [Setting], axes: [Axis], exclusions: [Entry]) -> Bool {
  axes.size > 0 and is_combination(settings, axes) and not is_ruled_out(settings, exclusions)
}

pub spec fn has_distinct_values(axis: Axis) -> Bool {
  every i in 0..axis.values.size {
    every j in 0..i { axis.values[i].value != axis.values[j].value }
  }
}

// The two have different values at some position.
pub spec fn differ(a: [Setting], b: [Setting]) -> Bool {
  any k in 0..min(a.size, b.size) { a[k].value != b[k].value }
}

pub spec fn all_differ(combinations: [List<Setting>]) -> Bool {
  every i in 0..combinations.size {
    every j in 0..i { differ(combinations[i], combinations[j]) }
  }
}

pub spec fn has_key(settings: [Setting], key: Str) -> Bool {
  any setting in settings { setting.key == key }
}

// Applying the entry would change one of the combination's values.
pub spec fn would_overwrite(entry: Entry, combination: [Setting]) -> Bool {
  any setting in combination {
    entry.values.get(setting.key) is some(value) and value != setting.value
  }
}

// The entry has this key and value, and the setting names it as its source.
pub spec fn is_from_entry(setting: Setting, entry: Entry) -> Bool {
  entry.values.get(setting.key) == setting.value and setting.source == :include(entry.place)
}

// The setting is from the last of the entries that has its key.
pub spec fn is_from_last(setting: Setting, entries: [Entry]) -> Bool {
  any i in 0..entries.size {
    is_from_entry(setting, entries[i])
      and every later in i + 1..entries.size { not entries[later].values.has(setting.key) }
  }
}

pub spec fn fitting(includes: [Entry], combination: [Setting]) -> [Entry] {
  includes.filter(entry => not would_overwrite(entry, combination))
}

// `extras` has each key of the entries that isn't an axis, once, and nothing else.
pub spec fn are_extras(extras: [Setting], combination: [Setting], entries: [Entry]) -> Bool {
  has_each_key_once(extras)
    and (every extra in extras {
      not has_key(combination, extra.key) and is_from_last(extra, entries)
    })
    and every entry in entries {
      every key, _ in entry.values { has_key(combination, key) or has_key(extras, key) }
    }
}

// The job is the combination, unchanged, and what the includes that fit it add.
pub spec fn is_job_of_combination(job: Job, combination: [Setting], includes: [Entry]) -> Bool {
  job.kind is :combination
    and combination.is_prefix_of(job.settings)
    and are_extras(job.settings[combination.size..], combination, fitting(includes, combination))
    and job.includes == fitting(includes, combination).map(entry => entry.place)
}

// The job is all of the entry, and nothing else.
pub spec fn is_job_of_entry(job: Job, entry: Entry) -> Bool {
  job.kind is :standalone
    and job.includes == [entry.place]
    and has_each_key_once(job.settings)
    and (every setting in job.settings { is_from_entry(setting, entry) })
    and every key, _ in entry.values { has_key(job.settings, key) }
}

// The entry would overwrite a value of each combination that has to run.
pub spec fn fits_nothing(entry: Entry, matrix: Matrix) -> Bool {
  every wanted: List<Setting> {
    if is_wanted(wanted, matrix.axes, matrix.exclusions) { would_overwrite(entry, wanted) }
  }
}

// Each combination that isn't excluded is a job.
pub spec fn has_each_combination(jobs: [Job], matrix: Matrix) -> Bool {
  every wanted: List<Setting> {
    if is_wanted(wanted, matrix.axes, matrix.exclusions) {
      any job in jobs { is_job_of_combination(job, wanted, matrix.includes) }
    }
  }
}

// Each include that fits no combination is a job.
pub spec fn has_each_unfitted_include(jobs: [Job], matrix: Matrix) -> Bool {
  every entry in matrix.includes {
    if fits_nothing(entry, matrix) {
      any job in jobs { is_job_of_entry(job, entry) }
    }
  }
}

// Each job is one of those two kinds.
pub spec fn has_no_other_jobs(jobs: [Job], matrix: Matrix) -> Bool {
  every job in jobs {
    (any wanted: List<Setting> {
      is_wanted(wanted, matrix.axes, matrix.exclusions)
        and is_job_of_combination(job, wanted, matrix.includes)
    })
      or any entry in matrix.includes {
        fits_nothing(entry, matrix) and is_job_of_entry(job, entry)
      }
  }
}

// No combination runs twice.
pub spec fn repeats_no_combination(jobs: [Job], matrix: Matrix) -> Bool {
  every i in 0..jobs.size {
    every j in 0..i {
      if jobs[i].kind is :combination and jobs[j].kind is :combination {
        differ(
          jobs[i].settings.first_items(matrix.axes.size),
          jobs[j].settings.first_items(matrix.axes.size),
        )
      }
    }
  }
}

// Whatever "fits" means, no include is silently dropped.
pub spec fn loses_no_include(jobs: [Job], matrix: Matrix) -> Bool {
  every entry in matrix.includes {
    any job in jobs { job.includes.has(entry.place) }
  }
}

pub spec fn are_jobs_of(jobs: [Job], matrix: Matrix) -> Bool {
  has_each_combination(jobs, matrix)
    and has_each_unfitted_include(jobs, matrix)
    and has_no_other_jobs(jobs, matrix)
    and ends_with_own_jobs(jobs, matrix)
    and loses_no_include(jobs, matrix)
    and repeats_no_combination(jobs, matrix)
}

// The combinations are followed by one job for each include that fits nothing, in their order.
pub spec fn ends_with_own_jobs(jobs: [Job], matrix: Matrix) -> Bool {
  unfitted = matrix.includes.filter(entry => fits_nothing(entry, matrix))
  first = jobs.size - unfitted.size
  first >= 0 and every i in 0..jobs.size {
    if i < first {
      jobs[i].kind is :combination
    } else {
      is_job_of_entry(jobs[i], unfitted[i - first])
    }
  }
}

pub spec fn has_each_key_once(settings: [Setting]) -> Bool {
  settings.all_distinct(setting => setting.key)
}

pub spec fn has_just_the_names(merged: [Axis], listed: [Axis]) -> Bool {
  every name: Text {
    merged.any(axis => axis.name == name) == listed.any(axis => axis.name == name)
  }
}

// Each listed value is in `merged`, which makes none up and credits none to the wrong file.
pub spec fn has_just_the_values(merged: [Axis], listed: [Axis]) -> Bool {
  (every axis in listed {
    every each in axis.values {
      any joined in merged {
        joined.name == axis.name and any kept in joined.values { kept.value == each.value }
      }
    }
  })
    and every joined in merged {
      every kept in joined.values {
        any axis in listed { axis.name == joined.name and axis.values.has(kept) }
      }
    }
}

// No axis is there twice, and no axis has a value twice.
pub spec fn has_no_repeats(axes: [Axis]) -> Bool {
  every i in 0..axes.size {
    has_distinct_values(axes[i]) and every j in 0..i { axes[i].name != axes[j].name }
  }
}

pub spec fn lists(axis: Axis, name: Str, value: Str) -> Bool {
  axis.name == name and any each in axis.values { each.value == value }
}

// `kept` is from the first of the axes with this name to list its value.
pub spec fn is_from_first(kept: AxisValue, name: Str, listed: [Axis]) -> Bool {
  any i in 0..listed.size {
    listed[i].name == name
      and listed[i].values.has(kept)
      and every earlier in 0..i { not lists(listed[earlier], name, kept.value) }
  }
}

pub spec fn credits_the_first(merged: [Axis], listed: [Axis]) -> Bool {
  every joined in merged {
    every kept in joined.values { is_from_first(kept, joined.name, listed) }
  }
}

// The matrix has all that the parts say, and nothing else.
pub spec fn is_merged(matrix: Matrix, parts: [Matrix]) -> Bool {
  listed = parts.flat_map(part => part.axes)
  has_no_repeats(matrix.axes)
    and has_just_the_names(matrix.axes, listed)
    and has_just_the_values(matrix.axes, listed)
    and credits_the_first(matrix.axes, listed)
    and matrix.exclusions == parts.flat_map(part => part.exclusions)
    and matrix.includes == parts.flat_map(part => part.includes)
}

// The exclusion has this key, which isn't an axis in any of the parts.
pub spec fn names_unknown_axis(exclusion: Entry, key: Str, parts: [Matrix]) -> Bool {
  exclusion.values.has(key) and not parts.flat_map(part => part.axes).any(axis => axis.name == key)
}

pub spec fn excludes_unknown_axis(parts: [Matrix]) -> Bool {
  any exclusion in parts.flat_map(part => part.exclusions) {
    any key, _ in exclusion.values { names_unknown_axis(exclusion, key, parts) }
  }
}

// Each axis has a value, and each value is credited to `file`.
pub spec fn are_listed_in(axes: [Axis], file: Str) -> Bool {
  every axis in axes {
    axis.values.size > 0 and every each in axis.values { each.file == file }
  }
}

// Each entry has a key, and its place is its position in `file`.
pub spec fn are_placed_in(entries: [Entry], file: Str) -> Bool {
  every at, entry in entries {
    entry.values.size > 0 and entry.place.file == file and entry.place.index == at
  }
}
