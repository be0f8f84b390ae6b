// What one job holds.

part of rules

// The job is one of the combinations that have to run in the variant.
pub spec fn is_job_of_variant(merged: Merged, variant: Int, job: Job) -> Bool {
  any wanted: List<Setting> {
    is_wanted_in(merged, variant, wanted) and is_job_in(merged, variant, wanted, job)
  }
}

// The job is this combination of the variant, and says so.
pub spec fn is_job_in(merged: Merged, variant: Int, wanted: [Setting], job: Job) -> Bool {
  job.variant == merged.layout.variants[variant].file and any bare: Job {
    is_job_of_combination(bare, wanted, usable_includes_in(merged.layout, variant))
      and is_filled_in(job, bare, defaults_in(merged.layout, variant))
  }
}

// The job is the file's entry, and the defaults that all of the file's variants have.
pub spec fn is_standalone_job(job: Job, layout: Layout, file: Int, entry: Entry) -> Bool {
  any variants: List<Int> {
    are_variants_with(variants, layout, file) and any bare: Job {
      is_job_of_entry(bare, entry) and is_filled_in(job, bare, defaults_in_all(layout, variants))
    }
  }
}

// The job is the combination, unchanged, and what the includes that fit it add.
pub spec fn is_job_of_combination(job: Job, combination: [Setting], includes: [Entry]) -> Bool {
  job.kind is :combination
    and combination.is_prefix_of(job.settings)
    and are_extras(job.settings[combination.size..], combination, fitting(includes, combination))
    and job.includes == fitting(includes, combination).map(entry => entry.place)
}

// The job is all of the entry, and nothing else.
pub spec fn is_job_of_entry(job: Job, entry: Entry) -> Bool {
  job.kind is :standalone
    and job.variant is none
    and job.includes == [entry.place]
    and has_each_key_once(job.settings)
    and (every setting in job.settings { is_from_entry(setting, entry) })
    and every key, _ in entry.values { has_key(job.settings, key) }
}

// `extras` has each key of the entries that isn't an axis, once, and nothing else.
pub spec fn are_extras(extras: [Setting], combination: [Setting], entries: [Entry]) -> Bool {
  has_each_key_once(extras)
    and (every extra in extras {
      not has_key(combination, extra.key) and is_from_last(extra, entries)
    })
    and every entry in entries {
      every key, _ in entry.values { has_key(combination, key) or has_key(extras, key) }
    }
}

// The setting is from the last of the entries that has its key.
pub spec fn is_from_last(setting: Setting, entries: [Entry]) -> Bool {
  any i in 0..entries.size {
    is_from_entry(setting, entries[i])
      and every later in i + 1..entries.size { not entries[later].values.has(setting.key) }
  }
}

// The entry has this key and value, and the setting names it as its source.
pub spec fn is_from_entry(setting: Setting, entry: Entry) -> Bool {
  entry.values.get(setting.key) == setting.value and setting.source == :include(entry.place)
}

pub spec fn is_in_variant(job: Job, file: Text?) -> Bool {
  job.kind is :combination and job.variant == file
}

// One of the variant's files has this key and value, just where the setting says.
pub spec fn is_written_in(layout: Layout, variant: Int, setting: Setting) -> Bool {
  any file in files_in(layout, variant) {
    (any axis in layout.matrices[file].axes { is_from_axis(setting, axis) })
      or (any entry in layout.matrices[file].includes { is_from_entry(setting, entry) })
      or any given in layout.matrices[file].defaults { is_from_default(setting, given) }
  }
}

pub spec fn has_key(settings: [Setting], key: Str) -> Bool {
  any setting in settings { setting.key == key }
}
