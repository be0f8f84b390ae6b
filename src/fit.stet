// Fits includes to one combination, and adds their extra keys to it.

import ./job { Job, Setting }
import ./matrix { Entry }
import ./rules { are_extras, has_key, is_from_last, is_job_of_combination, would_overwrite }

// An include fits a combination unless it would change one of its axis values.
pub fn fits(entry: Entry, combination: [Setting]) -> Bool {
  claim result == not would_overwrite(entry, combination)

  combination.all(setting => (entry.values.get(setting.key) else setting.value) == setting.value)
}

// Returns the combination's job, before its defaults.
pub fn job_of_combination(combination: [Setting], includes: [Entry], variant: Text?) -> Job {
  claim is_job_of_combination(result, combination, includes) and result.variant == variant

  applied = includes.filter(entry => fits(entry, combination))
  Job {
    kind: :combination,
    variant,
    settings: combination + extras_from(applied, combination),
    includes: applied.map(entry => entry.place),
  }
}

// Returns the entries' keys that aren't axes. Where several have a key, the last one sets it.
fn extras_from(entries: [Entry], combination: [Setting]) -> List<Setting> {
  claim are_extras(result, combination, entries)

  var extras = Map<Text, Setting>()
  for at, entry in entries {
    invariant every key, extra in extras {
      extra.key == key and not has_key(combination, key) and is_from_last(extra, entries[..at])
    }

    invariant every earlier in entries[..at] {
      every key, _ in earlier.values { has_key(combination, key) or extras.has(key) }
    }

    add_extras(edit extras, entry, combination)
  }

  extras.values()
}

fn add_extras(edit extras: Map<Text, Setting>, entry: Entry, combination: [Setting]) {
  claim every key: Text {
    if entry.values.get(key) is some(value) and not has_key(combination, key) {
      extras.get(key) == Setting { key, value, source: :include(entry.place) }
    } else {
      extras.get(key) == (old extras).get(key)
    }
  }

  for key, value in entry.values {
    if combination.any(setting => setting.key == key) { continue }
    extras[key] = Setting { key, value, source: :include(entry.place) }
  }
}
