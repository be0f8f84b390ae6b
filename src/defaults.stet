// Decides which defaults apply to a job, and fills in those whose keys it lacks.

import bitset { BitSet }
import ./job { Job, Setting }
import ./layout { Layout }
import ./matrix { Default }
import ./rules {
  are_taken, defaults_if_in_all, defaults_in, defaults_in_all, has_key, is_filled_in,
  is_from_last_default,
}

// A file's bits take a word for each 64 variants, and its list of owners a word for each owner.
const variants_per_word = 64

// A project's defaults. Every field but `layout` is only there for speed.
pub type Defaults {
  pub readonly layout: read Layout,
  // Without any, there's no need to go through each variant's files.
  are_any_given: Bool,
  // In a chain of variants, each pair of files has its owners compared, so that's done 64 at a
  // time. A file's bits are kept if it gives defaults, and they take no more room than its list
  // does.
  owner_bits: Map<Int, BitSet>,
  // Many files have the same variants, and merging again for each would take quadratic time.
  merged_for: Map<List<Int>, Frozen<List<Setting>>>,
}
  claim @are_any_given == any matrix in @layout.matrices { matrix.defaults.size > 0 }
  claim are_owner_bits(@owner_bits, @layout.owners)
  claim every variants, common in @merged_for {
    (every variant in variants { 0 <= variant < @layout.variants.size })
      and are_taken(common, [], defaults_in_all(@layout, variants))
  }

pub fn Defaults.new(layout: Layout) -> Defaults {
  claim identical(result.layout, layout)

  var owner_bits = Map<Int, BitSet>()
  for file, owners in layout.owners {
    are_bits_small = owners.size > layout.variants.size / variants_per_word
    if are_bits_small and not layout.matrices[file].defaults.is_empty() {
      owner_bits[file] = bits_of(owners)
    }
  }

  are_any_given = layout.matrices.any(matrix => not matrix.defaults.is_empty())
  Defaults { layout, are_any_given, owner_bits, merged_for: Map() }
}

// Returns the defaults for a variant's combinations. Another variant's never count.
pub fn Defaults.for_variant(self, variant: Int) -> List<Setting> {
  proved require 0 <= variant < @layout.variants.size
  claim are_taken(result, [], defaults_in(@layout, variant))

  if not @are_any_given { return [] }
  merge(@layout.files_of(variant).flat_map(file => @layout.matrices[file].defaults))
}

// Returns the defaults for a standalone job, whose include applies to these variants. The job is in
// none of them, so it only gets the defaults that they have in common.
pub fn Defaults.common_to(edit self, variants: List<Int>) -> Frozen<List<Setting>> {
  proved require every variant in variants { 0 <= variant < @layout.variants.size }
  claim identical(@layout, old @layout)
  claim are_taken(result, [], defaults_in_all(@layout, variants))

  if not @are_any_given { return Frozen.of([]) }
  if @merged_for.get(variants) is some(known) { return known }
  common = Frozen.of(merge(@given_in_all(variants)))
  @merged_for[variants] = common
  common
}

// Returns the defaults of the files that are in all of these variants, in the order of the first.
fn Defaults.given_in_all(self, variants: [Int]) -> List<Default> {
  proved require every variant in variants { 0 <= variant < @layout.variants.size }
  claim result == defaults_in_all(@layout, variants)

  first = variants.min() else panic("each file is in a variant")
  files = @layout.files_of(first)
  needed = bits_of(variants)
  var common = List<Default>()
  for at, file in files {
    invariant common == files[..at].flat_map(each => defaults_if_in_all(@layout, each, variants))

    given = @layout.matrices[file].defaults
    if given.is_empty() { continue }
    is_in_all = not @layout.is_own(file) or match @owner_bits.get(file) {
      some(owners) => owners.has_all(needed)
      none => bits_of(@layout.owners[file]).has_all(needed)
    }

    if is_in_all { common.extend(given) }
  }

  common
}

fn bits_of(variants: [Int]) -> BitSet {
  claim every variant: Int { result.has(variant) == variants.has(variant) }

  BitSet.of(variants.map(variant => Size(variant)))
}

// A key that's given again keeps its first place, and takes the later value.
fn merge(defaults: [Default]) -> List<Setting> {
  claim are_taken(result, [], defaults)

  var by_key = Map<Text, Setting>()
  for at, given in defaults {
    invariant every key, setting in by_key {
      setting.key == key and is_from_last_default(setting, defaults[..at])
    }

    invariant every earlier in defaults[..at] { by_key.has(earlier.key) }

    by_key[given.key] = Setting { key: given.key, value: given.value, source: :default(given.file) }
  }

  by_key.values()
}

pub fn fill_in(take job: Job, defaults: [Setting]) -> Job {
  claim adds_missing(result, old job, defaults)

  // Whatever the defaults are, the runner still reads each value that the job had.
  claim every key: Text {
    if (old job).value(key) is some(value) { result.value(key) == value }
  }

  if defaults.is_empty() { return job }
  keys = Set.of(job.settings.map(setting => setting.key))
  job.settings.append(defaults.filter(setting => not keys.has(setting.key)))
  job
}

pub spec fn adds_missing(job: Job, bare: Job, merged: [Setting]) -> Bool {
  job.kind == bare.kind
    and job.variant == bare.variant
    and job.includes == bare.includes
    and job.settings
      == bare.settings + merged.filter(setting => not has_key(bare.settings, setting.key))
}

pub proof fn fills_in(job: Job, bare: Job, merged: [Setting], defaults: [Default]) {
  require adds_missing(job, bare, merged), are_taken(merged, [], defaults)
  claim is_filled_in(job, bare, defaults)
}

spec fn are_owner_bits(owner_bits: Map<Int, BitSet>, owners: [List<Int>]) -> Bool {
  every file, bits in owner_bits {
    0 <= file < owners.size
      and every variant: Int { bits.has(variant) == owners[file].has(variant) }
  }
}
