// What `expand` promises of the jobs that it lists, and when it refuses an exclusion. Its promises
// about which files are merged are `is_layout_of` and `names_bad_variant` in variants.stet, and the
// claims of `load` in imports.stet.
//
// The smaller terms that these and other claims are written in are in rules/, by topic. None of
// this is built into the library.

part rules/parsing, rules/variants, rules/merging, rules/combinations
part rules/includes, rules/defaults, rules/jobs

import ./job { Job, Setting }
import ./layout { Layout, applies_to }
import ./matrix { Axis, AxisValue, Default, Entry, Place }
import ./merging { Merged }

// The jobs are the right ones for these files. Each of the nine promises is defined below.
pub spec fn are_jobs_of(jobs: [Job], merged: Merged) -> Bool {
  has_each_combination(jobs, merged)
    and has_each_unfitted_include(jobs, merged)
    and has_no_other_jobs(jobs, merged)
    and ends_with_standalone_jobs(jobs, merged)
    and loses_no_include(jobs, merged)
    and repeats_no_combination(jobs, merged)
    and come_by_variant(jobs, merged)
    and keeps_variants_apart(jobs, merged.layout)
    and every job in jobs { has_shared_defaults(job, merged.layout) }
}

// Each combination of each variant is a job, unless it's excluded.
pub spec fn has_each_combination(jobs: [Job], merged: Merged) -> Bool {
  every variant in 0..merged.axes.size { runs_all_of(jobs, merged, variant) }
}

pub spec fn runs_all_of(jobs: [Job], merged: Merged, variant: Int) -> Bool {
  every wanted: List<Setting> {
    if is_wanted_in(merged, variant, wanted) {
      any job in jobs { is_job_in(merged, variant, wanted, job) }
    }
  }
}

// Each include that fits no combination is a job.
pub spec fn has_each_unfitted_include(jobs: [Job], merged: Merged) -> Bool {
  every (file, entry) in unfitted_in(merged) {
    any job in jobs { is_standalone_job(job, merged.layout, file, entry) }
  }
}

// Each job is one of those two kinds.
pub spec fn has_no_other_jobs(jobs: [Job], merged: Merged) -> Bool {
  every job in jobs {
    (any variant in 0..merged.axes.size { is_job_of_variant(merged, variant, job) })
      or any (file, entry) in unfitted_in(merged) {
        is_standalone_job(job, merged.layout, file, entry)
      }
  }
}

// The combinations are followed by one job for each include that fits nothing, in their order.
pub spec fn ends_with_standalone_jobs(jobs: [Job], merged: Merged) -> Bool {
  unfitted = unfitted_in(merged)
  first = jobs.size - unfitted.size
  first >= 0 and every i in 0..jobs.size {
    if i < first {
      jobs[i].kind is :combination
    } else {
      is_standalone_job(jobs[i], merged.layout, unfitted[i - first].0, unfitted[i - first].1)
    }
  }
}

// Whatever "fits" means, no include is silently dropped, unless its file is idle.
pub spec fn loses_no_include(jobs: [Job], merged: Merged) -> Bool {
  every file in files_in_any(merged.layout) {
    is_idle(merged, file) or every entry in merged.layout.matrices[file].includes {
      any job in jobs { job.includes.has(entry.place) }
    }
  }
}

// No combination runs twice in one variant.
pub spec fn repeats_no_combination(jobs: [Job], merged: Merged) -> Bool {
  every variant, each in merged.layout.variants {
    every i in 0..jobs.size {
      every j in 0..i {
        if is_in_variant(jobs[i], each.file) and is_in_variant(jobs[j], each.file) {
          differ(
            jobs[i].settings.first_items(merged.axes[variant].size),
            jobs[j].settings.first_items(merged.axes[variant].size),
          )
        }
      }
    }
  }
}

// No combination comes after one of a later variant.
pub spec fn come_by_variant(jobs: [Job], merged: Merged) -> Bool {
  variants = merged.layout.variants
  every later in 0..variants.size {
    every earlier in 0..later {
      every i in 0..jobs.size {
        every j in 0..i {
          not (is_in_variant(jobs[j], variants[later].file)
            and is_in_variant(jobs[i], variants[earlier].file))
        }
      }
    }
  }
}

// Whatever merging and fitting do, a combination has only values that its variant's files give.
pub spec fn keeps_variants_apart(jobs: [Job], layout: Layout) -> Bool {
  every job in jobs {
    every variant, each in layout.variants {
      if is_in_variant(job, each.file) {
        every setting in job.settings { is_written_in(layout, variant, setting) }
      }
    }
  }
}

// Whatever kind of job it is, it never runs without a key that a shared file has a default for.
pub spec fn has_shared_defaults(job: Job, layout: Layout) -> Bool {
  every file in layout.shared_files {
    every given in layout.matrices[file].defaults { has_key(job.settings, given.key) }
  }
}

// No key is twice in a job.
pub spec fn has_each_key_once(settings: [Setting]) -> Bool {
  settings.all_distinct(setting => setting.key)
}

// An exclusion has a key that's an axis in none of its variants. Such a project is always refused.
pub spec fn excludes_unknown_axis(layout: Layout) -> Bool {
  any file in files_in_any(layout) {
    any exclusion in layout.matrices[file].exclusions {
      any key, _ in exclusion.values { not is_axis_for(layout, file, key) }
    }
  }
}

// The exclusion at `place` has this key, which is an axis in none of its variants.
pub spec fn names_unknown_axis(layout: Layout, place: Place, key: Str) -> Bool {
  any file in files_in_any(layout) {
    any exclusion in layout.matrices[file].exclusions {
      exclusion.place == place and exclusion.values.has(key) and not is_axis_for(layout, file, key)
    }
  }
}
