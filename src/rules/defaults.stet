// Which defaults apply to a job, and how they're filled in.

part of rules

pub spec fn defaults_in(layout: Layout, variant: Int) -> [Default] {
  require 0 <= variant < layout.variants.size
  claim every given in result {
    any file in files_in(layout, variant) { layout.matrices[file].defaults.has(given) }
  }

  files_in(layout, variant).flat_map(file => layout.matrices[file].defaults)
}

// The defaults of the files that are in all of these variants, in the order of the first.
pub spec fn defaults_in_all(layout: Layout, variants: [Int]) -> [Default] {
  require every variant in variants { 0 <= variant < layout.variants.size }

  first = variants.min() else return []
  files_in(layout, first).flat_map(file => defaults_if_in_all(layout, file, variants))
}

pub spec fn defaults_if_in_all(layout: Layout, file: Int, variants: [Int]) -> [Default] {
  require 0 <= file < layout.matrices.size

  if (every variant in variants { applies_to(layout, file, variant) }) {
    layout.matrices[file].defaults
  } else {
    []
  }
}

// The job is `bare`, unchanged, and then the defaults for the keys that it lacks.
pub spec fn is_filled_in(job: Job, bare: Job, defaults: [Default]) -> Bool {
  job.kind == bare.kind
    and job.variant == bare.variant
    and job.includes == bare.includes
    and bare.settings.is_prefix_of(job.settings)
    and are_taken(job.settings[bare.settings.size..], bare.settings, defaults)
}

// `taken` has each key of the defaults that `others` lacks, once, and nothing else.
pub spec fn are_taken(taken: [Setting], others: [Setting], defaults: [Default]) -> Bool {
  has_each_key_once(taken)
    and (every setting in taken {
      not has_key(others, setting.key) and is_from_last_default(setting, defaults)
    })
    and every given in defaults { has_key(others, given.key) or has_key(taken, given.key) }
}

pub spec fn is_from_last_default(setting: Setting, defaults: [Default]) -> Bool {
  any i in 0..defaults.size {
    is_from_default(setting, defaults[i])
      and every later in i + 1..defaults.size { defaults[later].key != setting.key }
  }
}

// The default has this key and value, and the setting names its file.
pub spec fn is_from_default(setting: Setting, given: Default) -> Bool {
  setting.key == given.key
    and setting.value == given.value
    and setting.source == :default(given.file)
}
