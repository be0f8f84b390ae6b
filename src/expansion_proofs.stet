// The terms and lemmas that the proofs in expansion.stet use.

part of expansion

// The jobs are the combinations of the first `count` variants.
spec fn are_combination_jobs(jobs: [Job], merged: Merged, count: Int) -> Bool {
  (every variant in 0..count { runs_all_of(jobs, merged, variant) })
    and (every job in jobs {
      any variant in 0..count { is_job_of_variant(merged, variant, job) }
    })
    and repeats_no_combination(jobs, merged)
    and come_by_variant(jobs, merged)
}

spec fn is_combination_with(
  job: Job,
  wanted: [Setting],
  includes: [Entry],
  variant_defaults: [Setting],
) -> Bool {
  any bare: Job {
    is_job_of_combination(bare, wanted, includes)
      and defaults.adds_missing(job, bare, variant_defaults)
  }
}

proof fn makes_job_in(
  job: Job,
  merged: Merged,
  variant: Int,
  wanted: [Setting],
  variant_defaults: [Setting],
) {
  require 0 <= variant < merged.axes.size, job.variant == merged.layout.variants[variant].file
  require is_combination_with(
    job,
    wanted,
    usable_includes_in(merged.layout, variant),
    variant_defaults,
  )
  require are_taken(variant_defaults, [], defaults_in(merged.layout, variant))
  claim is_job_in(merged, variant, wanted, job)

  prove every bare: Job {
    if defaults.adds_missing(job, bare, variant_defaults) {
      is_filled_in(job, bare, defaults_in(merged.layout, variant))
    }
  } by {
    defaults.fills_in(job, bare, variant_defaults, defaults_in(merged.layout, variant))
  }
}

proof fn one_more_variant(
  merged: Merged,
  variant: Int,
  remaining: [Combination],
  before: [Job],
  added: [Job],
  jobs: [Job],
) {
  require 0 <= variant < merged.axes.size, are_remaining(remaining, merged, variant)
  require are_combination_jobs(before, merged, variant), jobs == before + added
  require added.size == remaining.size,
    every i in 0..added.size { is_job_in(merged, variant, remaining[i], added[i]) }
  claim are_combination_jobs(jobs, merged, variant + 1)

  prove runs_all_of(added, merged, variant)

  prove every i in 0..jobs.size {
    every each in 0..merged.axes.size {
      if is_in_variant(jobs[i], merged.layout.variants[each].file) {
        if i < before.size { each < variant } else { each == variant }
      }
    }
  }

  prove every i in 0..added.size {
    added[i].settings.first_items(merged.axes[variant].size) == remaining[i]
  }

  prove repeats_no_combination(added, merged)
  prove repeats_no_combination(jobs, merged)
  prove come_by_variant(jobs, merged)
}

proof fn no_include_is_lost(merged: Merged, jobs: [Job]) {
  require has_each_combination(jobs, merged), has_each_unfitted_include(jobs, merged)
  claim loses_no_include(jobs, merged)

  prove every file in files_in_any(merged.layout) {
    is_idle(merged, file) or every entry in merged.layout.matrices[file].includes {
      any job in jobs { job.includes.has(entry.place) }
    }
  } by {
    prove every entry in merged.layout.matrices[file].includes {
      if not is_idle(merged, file) {
        any job in jobs { job.includes.has(entry.place) }
      }
    } by {
      include_is_kept(merged, jobs, file, entry)
    }
  }
}

proof fn include_is_kept(merged: Merged, jobs: [Job], file: Int, entry: Entry) {
  require has_each_combination(jobs, merged), has_each_unfitted_include(jobs, merged)
  require files_in_any(merged.layout).has(file), not is_idle(merged, file)
  require merged.layout.matrices[file].includes.has(entry)
  claim any job in jobs { job.includes.has(entry.place) }

  if fits_nothing(merged, file, entry) {
    prove unfitted_of(merged, file).has(entry)
    prove unfitted_with_file(merged, file).has((file, entry))
    prove unfitted_in(merged).has((file, entry))
  } else {
    prove every variant in 0..merged.axes.size {
      every wanted: Combination {
        if applies_to(merged.layout, file, variant)
            and not lacks_axis(merged.layout, variant, file, entry)
            and is_wanted_in(merged, variant, wanted)
            and not would_overwrite(entry, wanted) {
          any job in jobs { job.includes.has(entry.place) }
        }
      }
    } by {
      prove files_in(merged.layout, variant).has(file)
      prove usable_includes_of_file(merged.layout, variant, file).has(entry)
      prove usable_includes_in(merged.layout, variant).has(entry)
      prove fitting(usable_includes_in(merged.layout, variant), wanted).has(entry)
      prove any job in jobs { is_job_in(merged, variant, wanted, job) }
    }
  }
}

proof fn jobs_are_sound(merged: Merged, jobs: [Job]) {
  require has_no_other_jobs(jobs, merged)
  claim keeps_variants_apart(jobs, merged.layout)
  claim every job in jobs { has_each_key_once(job.settings) }

  prove every job in jobs {
    every variant in 0..merged.axes.size {
      if is_job_of_variant(merged, variant, job) { is_sound(merged, variant, job) }
    }
  } by {
    prove every wanted: Combination {
      if is_wanted_in(merged, variant, wanted) and is_job_in(merged, variant, wanted, job) {
        is_sound(merged, variant, job)
      }
    } by {
      job_is_sound(merged, variant, wanted, job)
    }
  }
}

spec fn is_sound(merged: Merged, variant: Int, job: Job) -> Bool {
  has_each_key_once(job.settings)
    and every setting in job.settings { is_written_in(merged.layout, variant, setting) }
}

proof fn job_is_sound(merged: Merged, variant: Int, wanted: [Setting], job: Job) {
  require 0 <= variant < merged.axes.size
  require is_wanted_in(merged, variant, wanted), is_job_in(merged, variant, wanted, job)
  claim is_sound(merged, variant, job)

  prove has_each_key_once(wanted)
  prove has_each_key_once(job.settings)
  prove every i in 0..wanted.size { is_written_in(merged.layout, variant, wanted[i]) } by {
    prove is_from_axis(wanted[i], merged.axes[variant][i])
    prove any axis in axes_in(merged.layout, variant) { is_from_axis(wanted[i], axis) }
  }

  prove every entry in usable_includes_in(merged.layout, variant) {
    any file in files_in(merged.layout, variant) {
      merged.layout.matrices[file].includes.has(entry)
    }
  }

  prove every setting in job.settings[wanted.size..] {
    is_written_in(merged.layout, variant, setting)
  } by {
    prove any entry in fitting(usable_includes_in(merged.layout, variant), wanted) {
      is_from_entry(setting, entry)
    }

    prove any entry in usable_includes_in(merged.layout, variant) { is_from_entry(setting, entry) }
  }
}

proof fn no_shared_default_is_lost(merged: Merged, jobs: [Job]) {
  require has_no_other_jobs(jobs, merged)
  claim every job in jobs { has_shared_defaults(job, merged.layout) }

  prove every job in jobs {
    every variant in 0..merged.axes.size {
      if is_job_of_variant(merged, variant, job) { has_shared_defaults(job, merged.layout) }
    }
  } by {
    prove every given in defaults_in(merged.layout, variant) { has_key(job.settings, given.key) }
    prove every file in merged.layout.shared_files {
      every given in merged.layout.matrices[file].defaults {
        defaults_in(merged.layout, variant).has(given)
      }
    }
  }

  prove every job in jobs {
    every (file, entry) in unfitted_in(merged) {
      if is_standalone_job(job, merged.layout, file, entry) {
        has_shared_defaults(job, merged.layout)
      }
    }
  } by {
    standalone_job_has_shared_defaults(job, merged.layout, file, entry)
  }
}

proof fn standalone_job_has_shared_defaults(job: Job, layout: Layout, file: Int, entry: Entry) {
  require files_in_any(layout).has(file), is_standalone_job(job, layout, file, entry)
  claim has_shared_defaults(job, layout)

  prove every variants: List<Int> {
    if are_variants_with(variants, layout, file) {
      every each in layout.shared_files {
        every given in layout.matrices[each].defaults {
          defaults_in_all(layout, variants).has(given)
        }
      }
    }
  } by {
    prove every each in layout.shared_files {
      defaults_if_in_all(layout, each, variants) == layout.matrices[each].defaults
    }
  }
}
