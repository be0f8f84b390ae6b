// Lists a project's jobs. plan.stet says what each variant has to work with, fit.stet applies the
// includes to a combination, standalone.stet finds those that fit none, and defaults.stet fills in
// the keys that are still missing.

part expansion_proofs

import ./combinations { Combination }
import ./defaults { Defaults }
import ./fit
import ./job { Job, Setting }
import ./layout { Layout, applies_to }
import ./matrix { Entry }
import ./merging { Merged }
import ./plan { Plan, are_remaining }
import ./rules {
  are_jobs_of, are_taken, are_variants_with, axes_in, come_by_variant, defaults_if_in_all,
  defaults_in, defaults_in_all, files_in, files_in_any, fits_nothing, fitting, has_each_combination,
  has_each_key_once, has_each_unfitted_include, has_key, has_no_other_jobs, has_shared_defaults,
  is_filled_in, is_from_axis, is_from_entry, is_idle, is_in_variant, is_job_in,
  is_job_of_combination, is_job_of_variant, is_standalone_job, is_wanted_in, is_written_in,
  keeps_variants_apart, lacks_axis, loses_no_include, repeats_no_combination, runs_all_of,
  unfitted_in, unfitted_of, unfitted_with_file, usable_includes_in, usable_includes_of_file,
  would_overwrite,
}
import ./standalone

// Returns a job for each combination, variant by variant, and then one for each include that fits
// none of them.
pub fn jobs_of(merged: Merged) -> List<Job> {
  claim are_jobs_of(result, merged)
  claim every job in result { has_each_key_once(job.settings) }

  plan = Plan.new(merged)
  var project_defaults = Defaults.new(merged.layout)
  var jobs = combination_jobs(plan, project_defaults)
  jobs.append(standalone.jobs_of(plan, edit project_defaults))
  proof no_include_is_lost(merged, jobs)
  proof jobs_are_sound(merged, jobs)
  proof no_shared_default_is_lost(merged, jobs)
  jobs
}

fn combination_jobs(plan: Plan, project_defaults: Defaults) -> List<Job> {
  proved require identical(project_defaults.layout, plan.merged.layout)
  claim are_combination_jobs(result, plan.merged, plan.merged.axes.size)

  merged = plan.merged
  var jobs = List<Job>()
  for variant in 0..merged.axes.size {
    // The jobs so far are just those of the earlier variants.
    invariant are_combination_jobs(jobs, merged, variant)

    remaining = plan.remaining[variant]
    includes = plan.collect_usable_includes(variant)
    file = merged.layout.variants[variant].file
    variant_defaults = project_defaults.for_variant(variant)
    added = remaining.map(each => combination_job(each, includes, file, variant_defaults))
    prove every i in 0..added.size { is_job_in(merged, variant, remaining[i], added[i]) } by {
      makes_job_in(added[i], merged, variant, remaining[i], variant_defaults)
    }

    proof one_more_variant(merged, variant, remaining, jobs, added, jobs + added)
    jobs.append(added)
  }

  jobs
}

fn combination_job(
  combination: [Setting],
  includes: [Entry],
  variant: Text?,
  variant_defaults: [Setting],
) -> Job {
  claim is_combination_with(result, combination, includes, variant_defaults)
    and result.variant == variant

  defaults.fill_in(fit.job_of_combination(combination, includes, variant), variant_defaults)
}
