// Turns the variants into their jobs, by applying the includes to what the exclusions left.

import ./combinations { Combination }
import ./job { Job, Setting }
import ./matrix { Entry }
import ./merging { Merged }
import ./rules {
  are_extras, ends_with_own_jobs, has_each_combination, has_each_key_once,
  has_each_unfitted_include, has_no_other_jobs, loses_no_include, repeats_no_combination, has_key,
  is_from_last, is_job_of_combination, is_job_of_entry, would_overwrite,
}

// Returns a job for each combination, variant by variant, and then one for each include that fits
// none of them.
pub fn jobs_of(merged: Merged) -> List<Job> {
  claim has_each_combination(result, merged)
  claim has_each_unfitted_include(result, merged)
  claim has_no_other_jobs(result, merged)
  claim ends_with_own_jobs(result, merged)
  claim loses_no_include(result, merged)
  claim repeats_no_combination(result, merged)
  claim every job in result { has_each_key_once(job.settings) }

  layout = merged.layout
  remaining = List.filled_by(layout.variants.size, variant => {
    exclusions = layout.files_of(variant).flat_map(file => layout.matrices[file].exclusions)
    combinations.remaining(merged.axes[variant], exclusions)
  })

  axis_keys = List.filled_by(layout.matrices.size, file => axis_keys_of(merged, file))
  var jobs = List<Job>()
  for variant, each in layout.variants {
    includes = layout.files_of(variant).flat_map(file => {
      layout.matrices[file].includes.filter(entry => {
        has_axes_for(merged, variant, entry, axis_keys[file])
      })
    })

    jobs.append(remaining[variant].map(combination => extended(combination, includes, each.file)))
  }

  unfitted =
    layout.all_files().flat_map(file => unfitted_includes(merged, remaining, file, axis_keys[file]))
  jobs.append(unfitted.map(entry => standalone(entry)))
  jobs
}

// Returns the keys of the file's includes that are an axis in any variant that they apply to.
fn axis_keys_of(merged: Merged, file: Int) -> Set<Text> {
  variants = merged.layout.variants_with(file)
  keys = Set.of(merged.layout.matrices[file].includes.flat_map(entry => entry.values.keys()))
  keys.filter(key => variants.any(variant => merged.has_axis(variant, key)))
}

// An include fits nothing in a variant that lacks one of its axes. Otherwise `toolset: v143` would
// be added as an extra key to the jobs of every system that has no toolsets.
fn has_axes_for(merged: Merged, variant: Int, entry: Entry, axis_keys: Set<Text>) -> Bool {
  entry.values.all((key, _) => not axis_keys.has(key) or merged.has_axis(variant, key))
}

// Returns the file's includes that become jobs of their own.
fn unfitted_includes(
  merged: Merged,
  remaining: [List<Combination>],
  file: Int,
  axis_keys: Set<Text>,
) -> List<Entry> {
  variants = merged.layout.variants_with(file)

  // Excluding a whole system would otherwise leave its settings to run as jobs.
  are_all_off =
    variants.all(variant => not merged.axes[variant].is_empty() and remaining[variant].is_empty())
  if are_all_off and merged.layout.is_own(file) { return [] }

  merged.layout.matrices[file].includes.filter(entry => {
    not variants.any(variant => {
      has_axes_for(merged, variant, entry, axis_keys)
        and remaining[variant].any(each => fits(entry, each))
    })
  })
}

// An include fits a combination unless it would change one of its axis values.
fn fits(entry: Entry, combination: [Setting]) -> Bool {
  claim result == not would_overwrite(entry, combination)

  combination.all(setting => (entry.values.get(setting.key) else setting.value) == setting.value)
}

fn extended(combination: [Setting], includes: [Entry], variant: Text?) -> Job {
  claim is_job_of_combination(result, combination, includes) and result.variant == variant

  applied = includes.filter(entry => fits(entry, combination))
  Job {
    kind: :combination,
    variant,
    settings: combination + extras_from(applied, combination),
    includes: applied.map(entry => entry.place),
  }
}

// Returns the entries' keys that aren't axes. Where several have a key, the last one sets it.
fn extras_from(entries: [Entry], combination: [Setting]) -> List<Setting> {
  claim are_extras(result, combination, entries)

  var extras = Map<Text, Setting>()
  for at, entry in entries {
    invariant every key, extra in extras {
      extra.key == key and not has_key(combination, key) and is_from_last(extra, entries[..at])
    }

    invariant every earlier in entries[..at] {
      every key, _ in earlier.values { has_key(combination, key) or extras.has(key) }
    }

    add_extras(edit extras, entry, combination)
  }

  extras.values()
}

fn add_extras(edit extras: Map<Text, Setting>, entry: Entry, combination: [Setting]) {
  claim every key: Text {
    if entry.values.get(key) is some(value) and not has_key(combination, key) {
      extras.get(key) == Setting { key, value, source: :include(entry.place) }
    } else {
      extras.get(key) == (old extras).get(key)
    }
  }

  for key, value in entry.values {
    if combination.any(setting => setting.key == key) { continue }
    extras[key] = Setting { key, value, source: :include(entry.place) }
  }
}

fn standalone(entry: Entry) -> Job {
  claim is_job_of_entry(result, entry)

  settings = entry.values.map((key, value) => Setting { key, value, source: :include(entry.place) })
  Job { kind: :standalone, settings, includes: [entry.place] }
}
