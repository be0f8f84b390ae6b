// Which of a project's files make up each variant's matrix.

import bitset { BitSet }
import ./matrix { Matrix }
import ./rules { are_variants_with }

// A variant's file, and the numbers of its own files in merge order. A project that lists no
// variants is expanded as a single one, which has no file and no own files.
pub data Variant { file: Text?, own: List<Int> }

// A file's number is its position in `matrices`, and a variant's is its position in `variants`.
pub type Layout {
  pub readonly matrices: List<Matrix>,
  // The shared files, in merge order.
  pub readonly shared_files: List<Int>,
  pub readonly variants: List<Variant>,
  // The own files of all the variants, each in its first place.
  pub readonly own_files: List<Int>,
  // For each file, the variants that have it as an own file.
  owners: List<List<Int>>,
  // The same as bits, for each file with defaults and so many owners that those take no more room.
  owner_bits: Map<Int, BitSet>,
  // If this is false, no variant has to go through its files to look for defaults.
  pub readonly has_defaults: Bool,
}
  claim can_be_laid_out(@matrices.size, @shared_files, @variants)
  claim are_own_files(@own_files, @variants)
  claim are_owners(@owners, @variants) and @owners.size == @matrices.size
  claim are_owner_bits(@owner_bits, @owners)
  claim @has_defaults == any matrix in @matrices { matrix.defaults.size > 0 }

pub fn Layout.new(
  take matrices: List<Matrix>,
  take shared_files: List<Int>,
  take variants: List<Variant>,
) -> Layout {
  proved require can_be_laid_out(matrices.size, shared_files, variants)
  claim identical(result.matrices, matrices)
    and result.shared_files == shared_files
    and result.variants == variants

  own_files = Set.of(variants.flat_map(variant => variant.own)).keys()
  var owners = List.filled(matrices.size, List<Int>())
  for number, variant in variants {
    invariant are_owners(owners, variants[..number]) and owners.size == matrices.size

    add_owner(edit owners, number, variant.own)
  }

  var owner_bits = Map<Int, BitSet>()
  for file, numbers in owners {
    invariant are_owner_bits(owner_bits, owners)

    if not matrices[file].defaults.is_empty() and numbers.size > variants.size / 64 {
      owner_bits[file] = bits_of(numbers)
    }
  }

  has_defaults = matrices.any(matrix => not matrix.defaults.is_empty())
  Layout { matrices, shared_files, variants, own_files, owners, owner_bits, has_defaults }
}

fn add_owner(edit owners: List<List<Int>>, variant: Int, files: [Int]) {
  claim owners.size == old owners.size
  claim every file in 0..owners.size {
    every each: Int {
      owners[file].has(each)
        == ((old owners)[file].has(each) or (each == variant and files.has(file)))
    }
  }

  for added in files { owners[added].push(variant) }
}

// The files of a variant's matrix, in merge order.
pub fn Layout.files_of(self, variant: Int) -> List<Int> { @shared_files + @variants[variant].own }

pub fn Layout.all_files(self) -> List<Int> { @shared_files + @own_files }

pub fn Layout.is_own(self, file: Int) -> Bool {
  claim result == @own_files.has(file)

  not @owners[file].is_empty()
}

// The variants that a file's entries apply to.
pub fn Layout.variants_with(self, file: Int) -> List<Int> {
  claim if @shared_files.has(file) or @own_files.has(file) { are_variants_with(result, self, file) }

  if @is_own(file) { @owners[file] } else { List.filled_by(@variants.size, variant => variant) }
}

// In a chain of variants this is asked once for each pair of files, so it compares 64 at a time.
pub fn Layout.is_in_all(self, file: Int, variants: BitSet) -> Bool {
  claim if @shared_files.has(file) or @own_files.has(file) {
    if (every variant: Int {
      if variants.has(variant) { 0 <= variant < @variants.size }
    }) {
      result == every variant: Int {
        if variants.has(variant) { applies_to(self, file, variant) }
      }
    }
  }

  if not @is_own(file) { return true }
  if @owner_bits.get(file) is some(owners) { return owners.has_all(variants) }
  bits_of(@owners[file]).has_all(variants)
}

pub fn bits_of(variants: [Int]) -> BitSet {
  claim every variant: Int { result.has(variant) == variants.has(variant) }

  BitSet.of(variants.map(variant => Size(variant)))
}

// The variant's matrix has the file.
pub spec fn applies_to(layout: Layout, file: Int, variant: Int) -> Bool {
  0 <= variant < layout.variants.size
    and (layout.shared_files.has(file) or layout.variants[variant].own.has(file))
}

// There's a variant, none is there twice, and no file is both shared and own.
pub spec fn can_be_laid_out(file_count: Int, shared_files: [Int], variants: [Variant]) -> Bool {
  variants.size > 0
    and variants.all_distinct(variant => variant.file)
    and (every file in shared_files { 0 <= file < file_count })
    and every variant in variants {
      every file in variant.own { 0 <= file < file_count and not shared_files.has(file) }
    }
}

spec fn are_own_files(files: [Int], variants: [Variant]) -> Bool {
  files.all_distinct(file => file)
    and (every file in files {
      any variant in variants { variant.own.has(file) }
    })
    and every variant in variants {
      every file in variant.own { files.has(file) }
    }
}

spec fn are_owners(owners: [List<Int>], variants: [Variant]) -> Bool {
  every file in 0..owners.size {
    every number: Int {
      owners[file].has(number) == (0 <= number < variants.size and variants[number].own.has(file))
    }
  }
}

spec fn are_owner_bits(owner_bits: Map<Int, BitSet>, owners: [List<Int>]) -> Bool {
  every file, bits in owner_bits {
    0 <= file < owners.size
      and every variant: Int { bits.has(variant) == owners[file].has(variant) }
  }
}
