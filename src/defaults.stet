// Gives a job the defaults for the keys that it lacks.

import ./job { Job, Setting }
import ./layout { Layout, bits_of }
import ./matrix { Default }
import ./rules {
  are_taken, defaults_if_in_all, defaults_in, defaults_in_all, has_key, is_filled_in,
  is_from_last_default,
}

// Returns the defaults for a variant's combinations. Another variant's never count.
pub fn for_variant(layout: Layout, variant: Int) -> List<Setting> {
  proved require 0 <= variant < layout.variants.size
  claim are_taken(result, [], defaults_in(layout, variant))

  if not layout.has_defaults { return [] }
  merge(layout.files_of(variant).flat_map(file => layout.matrices[file].defaults))
}

// Returns the defaults for a standalone job, whose include applies to these variants. The job is in
// none of them, so it only gets the defaults that they have in common.
pub fn common_to(layout: Layout, variants: [Int]) -> List<Setting> {
  proved require every variant in variants { 0 <= variant < layout.variants.size }
  claim are_taken(result, [], defaults_in_all(layout, variants))

  if not layout.has_defaults { return [] }
  first = variants.min() else panic("each file is in a variant")
  files = layout.files_of(first)
  bits = bits_of(variants)
  var common = List<Default>()
  for at, file in files {
    invariant common == files[..at].flat_map(each => defaults_if_in_all(layout, each, variants))

    given = layout.matrices[file].defaults
    if not given.is_empty() and layout.is_in_all(file, bits) { common.extend(given) }
  }

  merge(common)
}

// A key that's given again keeps its first place, and takes the later value.
fn merge(defaults: [Default]) -> List<Setting> {
  claim are_taken(result, [], defaults)

  var by_key = Map<Text, Setting>()
  for at, given in defaults {
    invariant every key, setting in by_key {
      setting.key == key and is_from_last_default(setting, defaults[..at])
    }

    invariant every earlier in defaults[..at] { by_key.has(earlier.key) }

    by_key[given.key] = Setting { key: given.key, value: given.value, source: :default(given.file) }
  }

  by_key.values()
}

pub fn fill_in(take job: Job, defaults: [Setting]) -> Job {
  claim adds_missing(result, old job, defaults)

  // Whatever the defaults are, the runner still reads each value that the job had.
  claim every key: Text {
    if (old job).value(key) is some(value) { result.value(key) == value }
  }

  if defaults.is_empty() { return job }
  keys = Set.of(job.settings.map(setting => setting.key))
  job.settings.append(defaults.filter(setting => not keys.has(setting.key)))
  job
}

pub spec fn adds_missing(job: Job, bare: Job, merged: [Setting]) -> Bool {
  job.kind == bare.kind
    and job.variant == bare.variant
    and job.includes == bare.includes
    and job.settings
      == bare.settings + merged.filter(setting => not has_key(bare.settings, setting.key))
}

pub proof fn fills_in(job: Job, bare: Job, merged: [Setting], defaults: [Default]) {
  require adds_missing(job, bare, merged), are_taken(merged, [], defaults)
  claim is_filled_in(job, bare, defaults)
}
