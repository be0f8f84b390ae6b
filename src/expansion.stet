// Turns the variants into their jobs, by applying the includes to what the exclusions left.

part expansion_proofs

import ./combinations { Combination }
import ./defaults { Defaults }
import ./job { Job, Setting }
import ./layout { Layout, applies_to }
import ./matrix { Entry }
import ./merging { Merged }
import ./plan { Plan, are_remaining }
import ./rules {
  all_differ, are_extras, are_jobs_of, are_taken, are_variants_with, axes_in, come_by_variant,
  defaults_if_in_all, defaults_in, defaults_in_all, exclusions_in, files_in, files_in_any,
  fits_nothing, fitting, has_each_combination, has_each_key_once, has_each_unfitted_include,
  has_key, has_no_other_jobs, has_shared_defaults, usable_includes_of_file, usable_includes_in,
  is_axis_for, is_axis_in, is_filled_in, is_from_axis, is_from_entry, is_from_last, is_idle,
  is_in_variant, is_job_in, is_job_of_combination, is_job_of_entry, is_job_of_variant,
  is_standalone_job, is_switched_off, is_wanted_in, is_written_in, keeps_variants_apart, lacks_axis,
  loses_no_include, repeats_no_combination, runs_all_of, unfitted_in, unfitted_of,
  unfitted_with_file, would_overwrite,
}

// Returns a job for each combination, variant by variant, and then one for each include that fits
// none of them.
pub fn jobs_of(merged: Merged) -> List<Job> {
  claim are_jobs_of(result, merged)
  claim every job in result { has_each_key_once(job.settings) }

  plan = Plan.new(merged)
  var project_defaults = Defaults.new(merged.layout)
  var jobs = combination_jobs(plan, project_defaults)
  standalone = standalone_jobs(plan, edit project_defaults)
  jobs.append(standalone)
  proof no_include_is_lost(merged, jobs)
  proof jobs_are_sound(merged, jobs)
  proof no_shared_default_is_lost(merged, jobs)
  jobs
}

fn combination_jobs(plan: Plan, project_defaults: Defaults) -> List<Job> {
  proved require identical(project_defaults.layout, plan.merged.layout)
  claim are_combination_jobs(result, plan.merged, plan.merged.axes.size)

  merged = plan.merged
  var jobs = List<Job>()
  for variant in 0..merged.axes.size {
    // The jobs so far are just those of the earlier variants.
    invariant are_combination_jobs(jobs, merged, variant)

    remaining = plan.remaining[variant]
    includes = plan.collect_usable_includes(variant)
    file = merged.layout.variants[variant].file
    variant_defaults = project_defaults.for_variant(variant)
    added = remaining.map(each => combination_job(each, includes, file, variant_defaults))
    prove every i in 0..added.size { is_job_in(merged, variant, remaining[i], added[i]) } by {
      makes_job_in(added[i], merged, variant, remaining[i], variant_defaults)
    }

    proof one_more_variant(merged, variant, remaining, jobs, added, jobs + added)
    jobs.append(added)
  }

  jobs
}

fn combination_job(
  combination: [Setting],
  includes: [Entry],
  variant: Text?,
  variant_defaults: [Setting],
) -> Job {
  claim is_combination_with(result, combination, includes, variant_defaults)
    and result.variant == variant

  defaults.fill_in(job_of_combination(combination, includes, variant), variant_defaults)
}

fn standalone_jobs(plan: Plan, edit project_defaults: Defaults) -> List<Job> {
  proved require identical(project_defaults.layout, plan.merged.layout)
  claim are_standalone_jobs(result, plan.merged.layout, unfitted_in(plan.merged))

  merged = plan.merged
  files = merged.layout.all_files()
  var jobs = List<Job>()
  for at, file in files {
    invariant are_standalone_jobs(
      jobs,
      merged.layout,
      files[..at].flat_map(each => unfitted_with_file(merged, each)),
    )
    invariant identical(project_defaults.layout, merged.layout)

    unfitted = unfitted_includes(plan, file)
    if unfitted.is_empty() { continue }
    variants = merged.layout.variants_with(file)
    common = project_defaults.common_to(variants)
    added = unfitted.map(entry => standalone_job(entry, common))
    prove are_variants_with(variants, merged.layout, file)
    prove are_taken(common, [], defaults_in_all(merged.layout, variants))
    prove every i in 0..added.size {
      is_standalone_job(added[i], merged.layout, file, unfitted[i])
    } by {
      makes_standalone_job(added[i], merged.layout, file, unfitted[i], variants, common)
    }

    prove are_standalone_jobs(added, merged.layout, unfitted_with_file(merged, file))
    jobs.append(added)
  }

  jobs
}

fn standalone_job(entry: Entry, common: [Setting]) -> Job {
  claim is_entry_with(result, entry, common)

  defaults.fill_in(job_of_entry(entry), common)
}

// Returns the file's includes that become standalone jobs.
fn unfitted_includes(plan: Plan, file: Int) -> List<Entry> {
  proved require files_in_any(plan.merged.layout).has(file)
  claim identical(result, unfitted_of(plan.merged, file))

  layout = plan.merged.layout
  variants = layout.variants_with(file)

  // Excluding a whole system would otherwise leave its settings to run as jobs.
  are_all_off = variants.all(variant => plan.is_switched_off(variant))
  prove is_idle(plan.merged, file) == (are_all_off and layout.own_files.has(file))
  if are_all_off and layout.is_own(file) { return [] }

  layout.matrices[file].includes.filter(entry => not fits_any(plan, variants, file, entry))
}

// Says whether the file's include fits a combination of any of the variants that have that file.
fn fits_any(plan: Plan, variants: [Int], file: Int, entry: Entry) -> Bool {
  proved require 0 <= file < plan.merged.layout.matrices.size
  proved require are_variants_with(variants, plan.merged.layout, file)
  claim if plan.merged.layout.matrices[file].includes.has(entry) {
    result == not fits_nothing(plan.merged, file, entry)
  }

  variants.any(variant => {
    plan.has_axes_for(variant, file, entry)
      and plan.remaining[variant].any(each => fits(entry, each))
  })
}

// An include fits a combination unless it would change one of its axis values.
fn fits(entry: Entry, combination: [Setting]) -> Bool {
  claim result == not would_overwrite(entry, combination)

  combination.all(setting => (entry.values.get(setting.key) else setting.value) == setting.value)
}

fn job_of_combination(combination: [Setting], includes: [Entry], variant: Text?) -> Job {
  claim is_job_of_combination(result, combination, includes) and result.variant == variant

  applied = includes.filter(entry => fits(entry, combination))
  Job {
    kind: :combination,
    variant,
    settings: combination + extras_from(applied, combination),
    includes: applied.map(entry => entry.place),
  }
}

// Returns the entries' keys that aren't axes. Where several have a key, the last one sets it.
fn extras_from(entries: [Entry], combination: [Setting]) -> List<Setting> {
  claim are_extras(result, combination, entries)

  var extras = Map<Text, Setting>()
  for at, entry in entries {
    invariant every key, extra in extras {
      extra.key == key and not has_key(combination, key) and is_from_last(extra, entries[..at])
    }

    invariant every earlier in entries[..at] {
      every key, _ in earlier.values { has_key(combination, key) or extras.has(key) }
    }

    add_extras(edit extras, entry, combination)
  }

  extras.values()
}

fn add_extras(edit extras: Map<Text, Setting>, entry: Entry, combination: [Setting]) {
  claim every key: Text {
    if entry.values.get(key) is some(value) and not has_key(combination, key) {
      extras.get(key) == Setting { key, value, source: :include(entry.place) }
    } else {
      extras.get(key) == (old extras).get(key)
    }
  }

  for key, value in entry.values {
    if combination.any(setting => setting.key == key) { continue }
    extras[key] = Setting { key, value, source: :include(entry.place) }
  }
}

fn job_of_entry(entry: Entry) -> Job {
  claim is_job_of_entry(result, entry)

  settings = entry.values.map((key, value) => Setting { key, value, source: :include(entry.place) })
  Job { kind: :standalone, settings, includes: [entry.place] }
}
