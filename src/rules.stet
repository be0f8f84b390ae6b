// The terms that claims use to state the spec's rules. None of this is built into the library.

import ./job { Job, Setting }
import ./layout { Layout, applies_to }
import ./matrix { Axis, AxisValue, Default, Entry, Place }
import ./merging { Merged }

// The setting has one of the axis's values, and names the file that lists it.
pub spec fn is_from_axis(setting: Setting, axis: Axis) -> Bool {
  setting.key == axis.name and any listed in axis.values {
    setting.value == listed.value and setting.source == :axis(listed.file)
  }
}

// The settings are one value of each axis, in order.
pub spec fn is_combination(settings: [Setting], axes: [Axis]) -> Bool {
  settings.size == axes.size and every i in 0..axes.size { is_from_axis(settings[i], axes[i]) }
}

// The settings have all the values of some exclusion.
pub spec fn is_ruled_out(settings: [Setting], exclusions: [Entry]) -> Bool {
  any exclusion in exclusions {
    every key, value in exclusion.values {
      any setting in settings { setting.key == key and setting.value == value }
    }
  }
}

// The settings are a combination that has to run.
pub spec fn is_wanted(settings: [Setting], axes: [Axis], exclusions: [Entry]) -> Bool {
  axes.size > 0 and is_combination(settings, axes) and not is_ruled_out(settings, exclusions)
}

pub spec fn has_distinct_names(axes: [Axis]) -> Bool { axes.all_distinct(axis => axis.name) }

pub spec fn has_distinct_values(axis: Axis) -> Bool {
  every i in 0..axis.values.size {
    every j in 0..i { axis.values[i].value != axis.values[j].value }
  }
}

// The two have different values at some position.
pub spec fn differ(a: [Setting], b: [Setting]) -> Bool {
  any k in 0..min(a.size, b.size) { a[k].value != b[k].value }
}

pub spec fn all_differ(combinations: [List<Setting>]) -> Bool {
  every i in 0..combinations.size {
    every j in 0..i { differ(combinations[i], combinations[j]) }
  }
}

pub spec fn has_key(settings: [Setting], key: Str) -> Bool {
  any setting in settings { setting.key == key }
}

// Applying the entry would change one of the combination's values.
pub spec fn would_overwrite(entry: Entry, combination: [Setting]) -> Bool {
  any setting in combination {
    entry.values.get(setting.key) is some(value) and value != setting.value
  }
}

// The entry has this key and value, and the setting names it as its source.
pub spec fn is_from_entry(setting: Setting, entry: Entry) -> Bool {
  entry.values.get(setting.key) == setting.value and setting.source == :include(entry.place)
}

// The setting is from the last of the entries that has its key.
pub spec fn is_from_last(setting: Setting, entries: [Entry]) -> Bool {
  any i in 0..entries.size {
    is_from_entry(setting, entries[i])
      and every later in i + 1..entries.size { not entries[later].values.has(setting.key) }
  }
}

pub spec fn fitting(includes: [Entry], combination: [Setting]) -> [Entry] {
  includes.filter(entry => not would_overwrite(entry, combination))
}

// `extras` has each key of the entries that isn't an axis, once, and nothing else.
pub spec fn are_extras(extras: [Setting], combination: [Setting], entries: [Entry]) -> Bool {
  has_each_key_once(extras)
    and (every extra in extras {
      not has_key(combination, extra.key) and is_from_last(extra, entries)
    })
    and every entry in entries {
      every key, _ in entry.values { has_key(combination, key) or has_key(extras, key) }
    }
}

// The job is the combination, unchanged, and what the includes that fit it add.
pub spec fn is_job_of_combination(job: Job, combination: [Setting], includes: [Entry]) -> Bool {
  job.kind is :combination
    and combination.is_prefix_of(job.settings)
    and are_extras(job.settings[combination.size..], combination, fitting(includes, combination))
    and job.includes == fitting(includes, combination).map(entry => entry.place)
}

// The job is all of the entry, and nothing else.
pub spec fn is_job_of_entry(job: Job, entry: Entry) -> Bool {
  job.kind is :standalone
    and job.variant is none
    and job.includes == [entry.place]
    and has_each_key_once(job.settings)
    and (every setting in job.settings { is_from_entry(setting, entry) })
    and every key, _ in entry.values { has_key(job.settings, key) }
}

// The default has this key and value, and the setting names its file.
pub spec fn is_from_default(setting: Setting, given: Default) -> Bool {
  setting.key == given.key
    and setting.value == given.value
    and setting.source == :default(given.file)
}

pub spec fn is_from_last_default(setting: Setting, defaults: [Default]) -> Bool {
  any i in 0..defaults.size {
    is_from_default(setting, defaults[i])
      and every later in i + 1..defaults.size { defaults[later].key != setting.key }
  }
}

// `taken` has each key of the defaults that `others` lacks, once, and nothing else.
pub spec fn are_taken(taken: [Setting], others: [Setting], defaults: [Default]) -> Bool {
  has_each_key_once(taken)
    and (every setting in taken {
      not has_key(others, setting.key) and is_from_last_default(setting, defaults)
    })
    and every given in defaults { has_key(others, given.key) or has_key(taken, given.key) }
}

// The job is `bare`, unchanged, and then the defaults for the keys that it lacks.
pub spec fn is_filled_in(job: Job, bare: Job, defaults: [Default]) -> Bool {
  job.kind == bare.kind
    and job.variant == bare.variant
    and job.includes == bare.includes
    and bare.settings.is_prefix_of(job.settings)
    and are_taken(job.settings[bare.settings.size..], bare.settings, defaults)
}

// The files of a variant's matrix: the shared ones, and then its own.
pub spec fn files_in(layout: Layout, variant: Int) -> [Int] {
  require 0 <= variant < layout.variants.size
  claim every file in result { 0 <= file < layout.matrices.size }

  layout.shared_files + layout.variants[variant].own
}

pub spec fn files_in_any(layout: Layout) -> [Int] {
  claim every file in result { 0 <= file < layout.matrices.size }

  layout.shared_files + layout.own_files
}

pub spec fn axes_in(layout: Layout, variant: Int) -> [Axis] {
  require 0 <= variant < layout.variants.size
  claim every axis in result {
    any file in files_in(layout, variant) { layout.matrices[file].axes.has(axis) }
  }

  files_in(layout, variant).flat_map(file => layout.matrices[file].axes)
}

pub spec fn exclusions_in(layout: Layout, variant: Int) -> [Entry] {
  require 0 <= variant < layout.variants.size
  claim every entry in result {
    any file in files_in(layout, variant) { layout.matrices[file].exclusions.has(entry) }
  }

  files_in(layout, variant).flat_map(file => layout.matrices[file].exclusions)
}

pub spec fn defaults_in(layout: Layout, variant: Int) -> [Default] {
  require 0 <= variant < layout.variants.size
  claim every given in result {
    any file in files_in(layout, variant) { layout.matrices[file].defaults.has(given) }
  }

  files_in(layout, variant).flat_map(file => layout.matrices[file].defaults)
}

// The defaults of the files that are in all of these variants, in the order of the first.
pub spec fn defaults_in_all(layout: Layout, variants: [Int]) -> [Default] {
  require every variant in variants { 0 <= variant < layout.variants.size }

  first = variants.min() else return []
  files_in(layout, first).flat_map(file => defaults_if_in_all(layout, file, variants))
}

pub spec fn defaults_if_in_all(layout: Layout, file: Int, variants: [Int]) -> [Default] {
  require 0 <= file < layout.matrices.size

  if (every variant in variants { applies_to(layout, file, variant) }) {
    layout.matrices[file].defaults
  } else {
    []
  }
}

// The variants that have the file.
pub spec fn are_variants_with(variants: [Int], layout: Layout, file: Int) -> Bool {
  every variant: Int { variants.has(variant) == applies_to(layout, file, variant) }
}

pub spec fn is_axis_in(layout: Layout, variant: Int, key: Str) -> Bool {
  require 0 <= variant < layout.variants.size

  axes_in(layout, variant).any(axis => axis.name == key)
}

// For the file's entries, the key is an axis.
pub spec fn is_axis_for(layout: Layout, file: Int, key: Str) -> Bool {
  opaque
  any variant in 0..layout.variants.size {
    applies_to(layout, file, variant) and is_axis_in(layout, variant, key)
  }
}

// The file's entry names an axis that this variant doesn't have.
pub spec fn lacks_axis(layout: Layout, variant: Int, file: Int, entry: Entry) -> Bool {
  require 0 <= variant < layout.variants.size

  any key, _ in entry.values {
    is_axis_for(layout, file, key) and not is_axis_in(layout, variant, key)
  }
}

// The includes that can fit the variant's combinations, in merge order.
pub spec fn includes_in(layout: Layout, variant: Int) -> [Entry] {
  require 0 <= variant < layout.variants.size
  claim every entry in result {
    any file in files_in(layout, variant) { layout.matrices[file].includes.has(entry) }
  }

  files_in(layout, variant).flat_map(file => includes_from(layout, variant, file))
}

pub spec fn includes_from(layout: Layout, variant: Int, file: Int) -> [Entry] {
  require 0 <= variant < layout.variants.size
  require 0 <= file < layout.matrices.size
  claim every entry in result { layout.matrices[file].includes.has(entry) }

  layout.matrices[file].includes.filter(entry => not lacks_axis(layout, variant, file, entry))
}

// The settings are a combination that has to run in this variant.
pub spec fn is_wanted_in(merged: Merged, variant: Int, settings: [Setting]) -> Bool {
  is_wanted(settings, merged.axes[variant], exclusions_in(merged.layout, variant))
}

// The job is this combination of the variant, and says so.
pub spec fn is_job_in(merged: Merged, variant: Int, wanted: [Setting], job: Job) -> Bool {
  job.variant == merged.layout.variants[variant].file and any bare: Job {
    is_job_of_combination(bare, wanted, includes_in(merged.layout, variant))
      and is_filled_in(job, bare, defaults_in(merged.layout, variant))
  }
}

// The job is the file's entry, and the defaults that all of the file's variants have.
pub spec fn is_own_job(job: Job, layout: Layout, file: Int, entry: Entry) -> Bool {
  any variants: List<Int> {
    are_variants_with(variants, layout, file) and any bare: Job {
      is_job_of_entry(bare, entry) and is_filled_in(job, bare, defaults_in_all(layout, variants))
    }
  }
}

// The file's entry fits no combination that has to run, in any variant that it applies to.
pub spec fn fits_nothing(merged: Merged, file: Int, entry: Entry) -> Bool {
  every variant in 0..merged.axes.size {
    if applies_to(merged.layout, file, variant)
        and not lacks_axis(merged.layout, variant, file, entry) {
      every wanted: List<Setting> {
        if is_wanted_in(merged, variant, wanted) { would_overwrite(entry, wanted) }
      }
    }
  }
}

// The variant has axes, but all of its combinations are excluded.
pub spec fn is_switched_off(merged: Merged, variant: Int) -> Bool {
  merged.axes[variant].size > 0
    and every settings: List<Setting> { not is_wanted_in(merged, variant, settings) }
}

// It's an own file, and every variant that has it is switched off.
pub spec fn is_idle(merged: Merged, file: Int) -> Bool {
  merged.layout.own_files.has(file) and every variant in 0..merged.axes.size {
    if applies_to(merged.layout, file, variant) { is_switched_off(merged, variant) }
  }
}

// The includes that are jobs of their own, in order, each with its file.
pub spec fn unfitted_in(merged: Merged) -> [(Int, Entry)] {
  claim every (file, entry) in result {
    files_in_any(merged.layout).has(file) and unfitted_of(merged, file).has(entry)
  }

  files_in_any(merged.layout).flat_map(file => unfitted_with_file(merged, file))
}

pub spec fn unfitted_with_file(merged: Merged, file: Int) -> [(Int, Entry)] {
  require 0 <= file < merged.layout.matrices.size

  unfitted_of(merged, file).map(entry => (file, entry))
}

pub spec fn unfitted_of(merged: Merged, file: Int) -> [Entry] {
  require 0 <= file < merged.layout.matrices.size
  claim every entry in result { merged.layout.matrices[file].includes.has(entry) }

  if is_idle(merged, file) { return [] }
  merged.layout.matrices[file].includes.filter(entry => fits_nothing(merged, file, entry))
}

// The job is one of the combinations that have to run in the variant.
pub spec fn is_job_of_variant(merged: Merged, variant: Int, job: Job) -> Bool {
  any wanted: List<Setting> {
    is_wanted_in(merged, variant, wanted) and is_job_in(merged, variant, wanted, job)
  }
}

pub spec fn runs_all_of(jobs: [Job], merged: Merged, variant: Int) -> Bool {
  every wanted: List<Setting> {
    if is_wanted_in(merged, variant, wanted) {
      any job in jobs { is_job_in(merged, variant, wanted, job) }
    }
  }
}

// Each combination of each variant is a job, unless it's excluded.
pub spec fn has_each_combination(jobs: [Job], merged: Merged) -> Bool {
  every variant in 0..merged.axes.size { runs_all_of(jobs, merged, variant) }
}

// Each include that fits no combination is a job.
pub spec fn has_each_unfitted_include(jobs: [Job], merged: Merged) -> Bool {
  every (file, entry) in unfitted_in(merged) {
    any job in jobs { is_own_job(job, merged.layout, file, entry) }
  }
}

// Each job is one of those two kinds.
pub spec fn has_no_other_jobs(jobs: [Job], merged: Merged) -> Bool {
  every job in jobs {
    (any variant in 0..merged.axes.size { is_job_of_variant(merged, variant, job) })
      or any (file, entry) in unfitted_in(merged) { is_own_job(job, merged.layout, file, entry) }
  }
}

// No combination runs twice in one variant.
pub spec fn repeats_no_combination(jobs: [Job], merged: Merged) -> Bool {
  every variant, each in merged.layout.variants {
    every i in 0..jobs.size {
      every j in 0..i {
        if is_in_variant(jobs[i], each.file) and is_in_variant(jobs[j], each.file) {
          differ(
            jobs[i].settings.first_items(merged.axes[variant].size),
            jobs[j].settings.first_items(merged.axes[variant].size),
          )
        }
      }
    }
  }
}

pub spec fn is_in_variant(job: Job, file: Text?) -> Bool {
  job.kind is :combination and job.variant == file
}

// No combination comes after one of a later variant.
pub spec fn come_by_variant(jobs: [Job], merged: Merged) -> Bool {
  variants = merged.layout.variants
  every later in 0..variants.size {
    every earlier in 0..later {
      every i in 0..jobs.size {
        every j in 0..i {
          not (is_in_variant(jobs[j], variants[later].file)
            and is_in_variant(jobs[i], variants[earlier].file))
        }
      }
    }
  }
}

// Whatever merging and fitting do, a combination has only values that its variant's files give.
pub spec fn keeps_variants_apart(jobs: [Job], layout: Layout) -> Bool {
  every job in jobs {
    every variant, each in layout.variants {
      if is_in_variant(job, each.file) {
        every setting in job.settings { is_written_in(layout, variant, setting) }
      }
    }
  }
}

// One of the variant's files has this key and value, just where the setting says.
pub spec fn is_written_in(layout: Layout, variant: Int, setting: Setting) -> Bool {
  any file in files_in(layout, variant) {
    (any axis in layout.matrices[file].axes { is_from_axis(setting, axis) })
      or (any entry in layout.matrices[file].includes { is_from_entry(setting, entry) })
      or any given in layout.matrices[file].defaults { is_from_default(setting, given) }
  }
}

// Whatever "fits" means, no include is silently dropped, unless its file is idle.
pub spec fn loses_no_include(jobs: [Job], merged: Merged) -> Bool {
  every file in files_in_any(merged.layout) {
    is_idle(merged, file) or every entry in merged.layout.matrices[file].includes {
      any job in jobs { job.includes.has(entry.place) }
    }
  }
}

// Whatever kind of job it is, it never runs without a key that a shared file has a default for.
pub spec fn has_shared_defaults(job: Job, layout: Layout) -> Bool {
  every file in layout.shared_files {
    every given in layout.matrices[file].defaults { has_key(job.settings, given.key) }
  }
}

pub spec fn are_jobs_of(jobs: [Job], merged: Merged) -> Bool {
  has_each_combination(jobs, merged)
    and has_each_unfitted_include(jobs, merged)
    and has_no_other_jobs(jobs, merged)
    and ends_with_own_jobs(jobs, merged)
    and loses_no_include(jobs, merged)
    and repeats_no_combination(jobs, merged)
    and come_by_variant(jobs, merged)
    and keeps_variants_apart(jobs, merged.layout)
    and every job in jobs { has_shared_defaults(job, merged.layout) }
}

// The combinations are followed by one job for each include that fits nothing, in their order.
pub spec fn ends_with_own_jobs(jobs: [Job], merged: Merged) -> Bool {
  unfitted = unfitted_in(merged)
  first = jobs.size - unfitted.size
  first >= 0 and every i in 0..jobs.size {
    if i < first {
      jobs[i].kind is :combination
    } else {
      is_own_job(jobs[i], merged.layout, unfitted[i - first].0, unfitted[i - first].1)
    }
  }
}

pub spec fn has_each_key_once(settings: [Setting]) -> Bool {
  settings.all_distinct(setting => setting.key)
}

pub spec fn has_just_the_names(merged: [Axis], listed: [Axis]) -> Bool {
  every name: Text {
    merged.any(axis => axis.name == name) == listed.any(axis => axis.name == name)
  }
}

// Each listed value is in `merged`, which makes none up and credits none to the wrong file.
pub spec fn has_just_the_values(merged: [Axis], listed: [Axis]) -> Bool {
  (every axis in listed {
    every each in axis.values {
      any joined in merged {
        joined.name == axis.name and any kept in joined.values { kept.value == each.value }
      }
    }
  })
    and every joined in merged {
      every kept in joined.values {
        any axis in listed { axis.name == joined.name and axis.values.has(kept) }
      }
    }
}

// No axis is there twice, and no axis has a value twice.
pub spec fn has_no_repeats(axes: [Axis]) -> Bool {
  every i in 0..axes.size {
    has_distinct_values(axes[i]) and every j in 0..i { axes[i].name != axes[j].name }
  }
}

pub spec fn lists(axis: Axis, name: Str, value: Str) -> Bool {
  axis.name == name and any each in axis.values { each.value == value }
}

// `kept` is from the first of the axes with this name to list its value.
pub spec fn is_from_first(kept: AxisValue, name: Str, listed: [Axis]) -> Bool {
  any i in 0..listed.size {
    listed[i].name == name
      and listed[i].values.has(kept)
      and every earlier in 0..i { not lists(listed[earlier], name, kept.value) }
  }
}

pub spec fn credits_the_first(merged: [Axis], listed: [Axis]) -> Bool {
  every joined in merged {
    every kept in joined.values { is_from_first(kept, joined.name, listed) }
  }
}

// Each variant's axes have all that its files list, and nothing else.
pub spec fn are_merged(axes: [List<Axis>], layout: Layout) -> Bool {
  axes.size == layout.variants.size and every variant in 0..axes.size {
    listed = axes_in(layout, variant)
    has_no_repeats(axes[variant])
      and has_just_the_names(axes[variant], listed)
      and has_just_the_values(axes[variant], listed)
      and credits_the_first(axes[variant], listed)
  }
}

// The exclusion at `place` has this key, which is an axis in none of its variants.
pub spec fn names_unknown_axis(layout: Layout, place: Place, key: Str) -> Bool {
  any file in files_in_any(layout) {
    any exclusion in layout.matrices[file].exclusions {
      exclusion.place == place and exclusion.values.has(key) and not is_axis_for(layout, file, key)
    }
  }
}

pub spec fn excludes_unknown_axis(layout: Layout) -> Bool {
  any file in files_in_any(layout) {
    any exclusion in layout.matrices[file].exclusions {
      any key, _ in exclusion.values { not is_axis_for(layout, file, key) }
    }
  }
}

// Each axis has a value, and each value is credited to `file`.
pub spec fn are_listed_in(axes: [Axis], file: Str) -> Bool {
  every axis in axes {
    axis.values.size > 0 and every each in axis.values { each.file == file }
  }
}

// Each entry has a key, and its place is its position in `file`.
pub spec fn are_placed_in(entries: [Entry], file: Str) -> Bool {
  every at, entry in entries {
    entry.values.size > 0 and entry.place.file == file and entry.place.index == at
  }
}
