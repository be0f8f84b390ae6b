// Gives a job the defaults for the keys that it lacks.

import ./job { Job, Setting }
import ./layout { Layout }
import ./matrix { Default }

// Returns the defaults for a variant's combinations. Another variant's never count.
pub fn for_variant(layout: Layout, variant: Int) -> List<Setting> {
  if not layout.has_defaults { return [] }
  merge(layout.files_of(variant).flat_map(file => layout.matrices[file].defaults))
}

// Returns the defaults for a job of its own, whose include applies to these variants. The job is in
// none of them, so it only gets the defaults that they have in common.
pub fn common_to(layout: Layout, variants: [Int]) -> List<Setting> {
  if not layout.has_defaults { return [] }
  first = variants.min() else panic("each file is in a variant")
  files = layout.files_of(first).filter(
    file => not layout.matrices[file].defaults.is_empty() and layout.is_in_all(file, variants)
  )
  merge(files.flat_map(file => layout.matrices[file].defaults))
}

// A key that's given again keeps its first place, and takes the later value.
fn merge(defaults: [Default]) -> List<Setting> {
  var by_key = Map<Text, Setting>()
  for given in defaults {
    by_key[given.key] = Setting { key: given.key, value: given.value, source: :default(given.file) }
  }

  by_key.values()
}

pub fn fill_in(take job: Job, defaults: [Setting]) -> Job {
  if defaults.is_empty() { return job }
  keys = Set.of(job.settings.map(setting => setting.key))
  job.settings.append(defaults.filter(setting => not keys.has(setting.key)))
  job
}
