// Makes a job of each include that fits no combination. Users know it as "a job of its own", but
// the code says "standalone", and keeps "own" for a variant's files.

import ./defaults { Defaults }
import ./fit { fits }
import ./job { Job, Setting }
import ./layout { Layout }
import ./matrix { Entry }
import ./plan { Plan }
import ./rules {
  are_taken, are_variants_with, defaults_in_all, files_in_any, fits_nothing, is_filled_in, is_idle,
  is_job_of_entry, is_standalone_job, unfitted_in, unfitted_of, unfitted_with_file,
}

// Returns the jobs in the order of their includes, each with its defaults.
pub fn jobs_of(plan: Plan, edit project_defaults: Defaults) -> List<Job> {
  proved require identical(project_defaults.layout, plan.merged.layout)
  claim are_standalone_jobs(result, plan.merged.layout, unfitted_in(plan.merged))

  merged = plan.merged
  files = merged.layout.all_files()
  var jobs = List<Job>()
  for at, file in files {
    invariant are_standalone_jobs(
      jobs,
      merged.layout,
      files[..at].flat_map(each => unfitted_with_file(merged, each)),
    )

    unfitted = unfitted_includes(plan, file)
    if unfitted.is_empty() { continue }
    variants = merged.layout.variants_with(file)
    common = project_defaults.common_to(variants)
    added = unfitted.map(entry => standalone_job(entry, common))
    prove every i in 0..added.size {
      is_standalone_job(added[i], merged.layout, file, unfitted[i])
    } by {
      makes_standalone_job(added[i], merged.layout, file, unfitted[i], variants, common)
    }

    prove are_standalone_jobs(added, merged.layout, unfitted_with_file(merged, file))
    jobs.append(added)
  }

  jobs
}

// Returns the file's includes that become standalone jobs.
fn unfitted_includes(plan: Plan, file: Int) -> List<Entry> {
  proved require files_in_any(plan.merged.layout).has(file)
  claim identical(result, unfitted_of(plan.merged, file))

  layout = plan.merged.layout
  variants = layout.variants_with(file)

  // Excluding a whole system would otherwise leave its settings to run as jobs.
  are_all_off = variants.all(variant => plan.is_switched_off(variant))
  prove is_idle(plan.merged, file) == (are_all_off and layout.own_files.has(file))
  if are_all_off and layout.is_own(file) { return [] }

  layout.matrices[file].includes.filter(entry => not fits_any(plan, variants, file, entry))
}

// Says whether the file's include fits a combination of any of the variants that have that file.
fn fits_any(plan: Plan, variants: [Int], file: Int, entry: Entry) -> Bool {
  proved require 0 <= file < plan.merged.layout.matrices.size
  proved require are_variants_with(variants, plan.merged.layout, file)
  claim if plan.merged.layout.matrices[file].includes.has(entry) {
    result == not fits_nothing(plan.merged, file, entry)
  }

  variants.any(variant => {
    plan.has_axes_for(variant, file, entry)
      and plan.remaining[variant].any(each => fits(entry, each))
  })
}

fn standalone_job(entry: Entry, common: [Setting]) -> Job {
  claim is_entry_with(result, entry, common)

  defaults.fill_in(job_of_entry(entry), common)
}

fn job_of_entry(entry: Entry) -> Job {
  claim is_job_of_entry(result, entry)

  settings = entry.values.map((key, value) => Setting { key, value, source: :include(entry.place) })
  Job { kind: :standalone, settings, includes: [entry.place] }
}

pub spec fn are_standalone_jobs(jobs: [Job], layout: Layout, unfitted: [(Int, Entry)]) -> Bool {
  jobs.size == unfitted.size and every i in 0..jobs.size {
    is_standalone_job(jobs[i], layout, unfitted[i].0, unfitted[i].1)
  }
}

spec fn is_entry_with(job: Job, entry: Entry, common: [Setting]) -> Bool {
  any bare: Job {
    is_job_of_entry(bare, entry) and defaults.adds_missing(job, bare, common)
  }
}

proof fn makes_standalone_job(
  job: Job,
  layout: Layout,
  file: Int,
  entry: Entry,
  variants: [Int],
  common: [Setting],
) {
  require are_variants_with(variants, layout, file), is_entry_with(job, entry, common)
  require are_taken(common, [], defaults_in_all(layout, variants))
  claim is_standalone_job(job, layout, file, entry)

  prove every bare: Job {
    if defaults.adds_missing(job, bare, common) {
      is_filled_in(job, bare, defaults_in_all(layout, variants))
    }
  }
}
