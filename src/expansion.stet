// Turns the variants into their jobs, by applying the includes to what the exclusions left.

part expansion_proofs

import ./combinations { Combination }
import ./defaults { Defaults }
import ./job { Job, Setting }
import ./layout { Layout, applies_to }
import ./matrix { Entry }
import ./merging { Merged }
import ./rules {
  all_differ, are_extras, are_jobs_of, are_taken, are_variants_with, axes_in, come_by_variant,
  defaults_if_in_all, defaults_in, defaults_in_all, exclusions_in, files_in, files_in_any,
  fits_nothing, fitting, has_each_combination, has_each_key_once, has_each_unfitted_include,
  has_key, has_no_other_jobs, has_shared_defaults, usable_includes_of_file, usable_includes_in,
  is_axis_for, is_axis_in, is_filled_in, is_from_axis, is_from_entry, is_from_last, is_idle,
  is_in_variant, is_job_in, is_job_of_combination, is_job_of_entry, is_job_of_variant,
  is_standalone_job, is_switched_off, is_wanted_in, is_written_in, keeps_variants_apart, lacks_axis,
  loses_no_include, repeats_no_combination, runs_all_of, unfitted_in, unfitted_of,
  unfitted_with_file, would_overwrite,
}

// Returns a job for each combination, variant by variant, and then one for each include that fits
// none of them.
pub fn jobs_of(merged: Merged) -> List<Job> {
  claim are_jobs_of(result, merged)
  claim every job in result { has_each_key_once(job.settings) }

  remaining = List.filled_by(merged.axes.size, variant => remaining_in(merged, variant))
  axis_keys = List.filled_by(merged.layout.matrices.size, file => axis_keys_of(merged, file))
  var project_defaults = Defaults.new(merged.layout)
  var jobs = combination_jobs(merged, remaining, axis_keys, project_defaults)
  standalone = standalone_jobs(merged, remaining, axis_keys, edit project_defaults)
  jobs.append(standalone)
  proof no_include_is_lost(merged, jobs)
  proof jobs_are_sound(merged, jobs)
  proof no_shared_default_is_lost(merged, jobs)
  jobs
}

fn remaining_in(merged: Merged, variant: Int) -> List<Combination> {
  claim are_remaining(result, merged, variant)

  layout = merged.layout
  exclusions = layout.files_of(variant).flat_map(file => layout.matrices[file].exclusions)
  combinations.remaining(merged.axes[variant], exclusions)
}

// Returns the keys that a variant has to have as axes, if the file's includes name them. They're
// those that are an axis in any variant with the file, but a lone variant can't lack one.
fn axis_keys_of(merged: Merged, file: Int) -> Set<Text> {
  claim if files_in_any(merged.layout).has(file) { are_axis_keys(result, merged, file) }

  variants = merged.layout.variants_with(file)
  if variants.size == 1 { return Set() }
  var keys = Set.of(merged.layout.matrices[file].includes.flat_map(entry => entry.values.keys()))
  prove every entry in merged.layout.matrices[file].includes {
    every key, _ in entry.values { keys.has(key) }
  }

  keys.retain(key => merged.has_axis_in_any(variants, key))
  keys
}

// An include fits nothing in a variant that lacks one of its axes. Otherwise `toolset: v143` would
// be added as an extra key to the jobs of every system that has no toolsets.
fn has_axes_for(merged: Merged, variant: Int, entry: Entry, axis_keys: Set<Text>) -> Bool {
  proved require 0 <= variant < merged.axes.size
  claim every file in 0..merged.layout.matrices.size {
    if are_axis_keys(axis_keys, merged, file)
        and applies_to(merged.layout, file, variant)
        and merged.layout.matrices[file].includes.has(entry) {
      result == not lacks_axis(merged.layout, variant, file, entry)
    }
  }

  entry.values.all((key, _) => not axis_keys.has(key) or merged.has_axis(variant, key))
}

fn combination_jobs(
  merged: Merged,
  remaining: [List<Combination>],
  axis_keys: [Set<Text>],
  project_defaults: Defaults,
) -> List<Job> {
  proved require identical(project_defaults.layout, merged.layout)
  proved require are_all_remaining(remaining, merged) and are_all_axis_keys(axis_keys, merged)
  claim are_combination_jobs(result, merged, merged.axes.size)

  var jobs = List<Job>()
  for variant in 0..merged.axes.size {
    // The jobs so far are just those of the earlier variants.
    invariant are_combination_jobs(jobs, merged, variant)

    includes = collect_usable_includes(merged, variant, axis_keys)
    file = merged.layout.variants[variant].file
    variant_defaults = project_defaults.for_variant(variant)
    added = remaining[variant].map(each => combination_job(each, includes, file, variant_defaults))
    prove every i in 0..added.size {
      is_job_in(merged, variant, remaining[variant][i], added[i])
    } by {
      makes_job_in(added[i], merged, variant, remaining[variant][i], variant_defaults)
    }

    proof one_more_variant(merged, variant, remaining[variant], jobs, added, jobs + added)
    jobs.append(added)
  }

  jobs
}

fn combination_job(
  combination: [Setting],
  includes: [Entry],
  variant: Text?,
  variant_defaults: [Setting],
) -> Job {
  claim is_combination_with(result, combination, includes, variant_defaults)
    and result.variant == variant

  defaults.fill_in(job_of_combination(combination, includes, variant), variant_defaults)
}

// Returns the includes that can fit the variant's combinations, in merge order.
fn collect_usable_includes(merged: Merged, variant: Int, axis_keys: [Set<Text>]) -> List<Entry> {
  proved require 0 <= variant < merged.axes.size and are_all_axis_keys(axis_keys, merged)
  claim identical(result, usable_includes_in(merged.layout, variant))

  files = merged.layout.files_of(variant)
  var includes = List<Entry>()
  for at, file in files {
    invariant identical(
      includes,
      files[..at].flat_map(each => usable_includes_of_file(merged.layout, variant, each)),
    )

    includes.append(keep_usable_includes(merged, variant, file, axis_keys[file]))
  }

  includes
}

fn keep_usable_includes(
  merged: Merged,
  variant: Int,
  file: Int,
  axis_keys: Set<Text>,
) -> List<Entry> {
  proved require 0 <= variant < merged.axes.size
  claim if are_axis_keys(axis_keys, merged, file) and applies_to(merged.layout, file, variant) {
    identical(result, usable_includes_of_file(merged.layout, variant, file))
  }

  merged.layout.matrices[file].includes.filter(
    entry => has_axes_for(merged, variant, entry, axis_keys)
  )
}

fn standalone_jobs(
  merged: Merged,
  remaining: [List<Combination>],
  axis_keys: [Set<Text>],
  edit project_defaults: Defaults,
) -> List<Job> {
  proved require identical(project_defaults.layout, merged.layout)
  proved require are_all_remaining(remaining, merged) and are_all_axis_keys(axis_keys, merged)
  claim are_standalone_jobs(result, merged.layout, unfitted_in(merged))

  files = merged.layout.all_files()
  var jobs = List<Job>()
  for at, file in files {
    invariant are_standalone_jobs(
      jobs,
      merged.layout,
      files[..at].flat_map(each => unfitted_with_file(merged, each)),
    )
    invariant identical(project_defaults.layout, merged.layout)

    unfitted = unfitted_includes(merged, remaining, file, axis_keys[file])
    if unfitted.is_empty() { continue }
    variants = merged.layout.variants_with(file)
    common = project_defaults.common_to(variants)
    added = unfitted.map(entry => standalone_job(entry, common))
    prove are_variants_with(variants, merged.layout, file)
    prove are_taken(common, [], defaults_in_all(merged.layout, variants))
    prove every i in 0..added.size {
      is_standalone_job(added[i], merged.layout, file, unfitted[i])
    } by {
      makes_standalone_job(added[i], merged.layout, file, unfitted[i], variants, common)
    }

    prove are_standalone_jobs(added, merged.layout, unfitted_with_file(merged, file))
    jobs.append(added)
  }

  jobs
}

fn standalone_job(entry: Entry, common: [Setting]) -> Job {
  claim is_entry_with(result, entry, common)

  defaults.fill_in(job_of_entry(entry), common)
}

// Returns the file's includes that become standalone jobs.
fn unfitted_includes(
  merged: Merged,
  remaining: [List<Combination>],
  file: Int,
  axis_keys: Set<Text>,
) -> List<Entry> {
  proved require are_all_remaining(remaining, merged)
  proved require files_in_any(merged.layout).has(file) and are_axis_keys(axis_keys, merged, file)
  claim identical(result, unfitted_of(merged, file))

  variants = merged.layout.variants_with(file)

  // Excluding a whole system would otherwise leave its settings to run as jobs.
  are_all_off =
    variants.all(variant => not merged.axes[variant].is_empty() and remaining[variant].is_empty())
  prove every variant in 0..merged.axes.size {
    is_switched_off(merged, variant)
      == (not merged.axes[variant].is_empty() and remaining[variant].is_empty())
  } by {
    prove if remaining[variant].size > 0 { is_wanted_in(merged, variant, remaining[variant][0]) }
  }

  prove is_idle(merged, file) == (are_all_off and merged.layout.own_files.has(file))
  if are_all_off and merged.layout.is_own(file) { return [] }

  merged.layout.matrices[file].includes.filter(
    entry => not fits_any(merged, remaining, variants, entry, axis_keys)
  )
}

fn fits_any(
  merged: Merged,
  remaining: [List<Combination>],
  variants: [Int],
  entry: Entry,
  axis_keys: Set<Text>,
) -> Bool {
  proved require are_all_remaining(remaining, merged)
  proved require every variant in variants { 0 <= variant < merged.axes.size }
  claim every file in 0..merged.layout.matrices.size {
    if are_axis_keys(axis_keys, merged, file)
        and merged.layout.matrices[file].includes.has(entry)
        and are_variants_with(variants, merged.layout, file) {
      result == not fits_nothing(merged, file, entry)
    }
  }

  variants.any(variant => {
    has_axes_for(merged, variant, entry, axis_keys)
      and remaining[variant].any(each => fits(entry, each))
  })
}

// An include fits a combination unless it would change one of its axis values.
fn fits(entry: Entry, combination: [Setting]) -> Bool {
  claim result == not would_overwrite(entry, combination)

  combination.all(setting => (entry.values.get(setting.key) else setting.value) == setting.value)
}

fn job_of_combination(combination: [Setting], includes: [Entry], variant: Text?) -> Job {
  claim is_job_of_combination(result, combination, includes) and result.variant == variant

  applied = includes.filter(entry => fits(entry, combination))
  Job {
    kind: :combination,
    variant,
    settings: combination + extras_from(applied, combination),
    includes: applied.map(entry => entry.place),
  }
}

// Returns the entries' keys that aren't axes. Where several have a key, the last one sets it.
fn extras_from(entries: [Entry], combination: [Setting]) -> List<Setting> {
  claim are_extras(result, combination, entries)

  var extras = Map<Text, Setting>()
  for at, entry in entries {
    invariant every key, extra in extras {
      extra.key == key and not has_key(combination, key) and is_from_last(extra, entries[..at])
    }

    invariant every earlier in entries[..at] {
      every key, _ in earlier.values { has_key(combination, key) or extras.has(key) }
    }

    add_extras(edit extras, entry, combination)
  }

  extras.values()
}

fn add_extras(edit extras: Map<Text, Setting>, entry: Entry, combination: [Setting]) {
  claim every key: Text {
    if entry.values.get(key) is some(value) and not has_key(combination, key) {
      extras.get(key) == Setting { key, value, source: :include(entry.place) }
    } else {
      extras.get(key) == (old extras).get(key)
    }
  }

  for key, value in entry.values {
    if combination.any(setting => setting.key == key) { continue }
    extras[key] = Setting { key, value, source: :include(entry.place) }
  }
}

fn job_of_entry(entry: Entry) -> Job {
  claim is_job_of_entry(result, entry)

  settings = entry.values.map((key, value) => Setting { key, value, source: :include(entry.place) })
  Job { kind: :standalone, settings, includes: [entry.place] }
}
