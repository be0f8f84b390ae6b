// Which of a project's files make up each variant's matrix.

import ./matrix { Matrix }
import ./rules { are_variants_with }

// A variant's file, and the numbers of its own files in merge order. A project that lists no
// variants is expanded as a single one, which has no file and no own files.
pub data Variant { file: Text?, own: List<Int> }

// A file's number is its position in `matrices`, and a variant's is its position in `variants`.
pub type Layout {
  pub readonly matrices: List<Matrix>,
  // The shared files, in merge order.
  pub readonly shared_files: List<Int>,
  pub readonly variants: List<Variant>,
  // The own files of all the variants, each in its first place.
  pub readonly own_files: List<Int>,
  // For each file, the variants that have it as an own file.
  pub readonly owners: List<List<Int>>,
}
  claim can_be_laid_out(@matrices.size, @shared_files, @variants)
  claim are_own_files(@own_files, @variants)
  claim are_owners(@owners, @variants) and @owners.size == @matrices.size

pub fn Layout.new(
  take matrices: List<Matrix>,
  take shared_files: List<Int>,
  take variants: List<Variant>,
) -> Layout {
  proved require can_be_laid_out(matrices.size, shared_files, variants)
  claim identical(result.matrices, matrices)
    and result.shared_files == shared_files
    and result.variants == variants

  own_files = Set.of(variants.flat_map(variant => variant.own)).keys()
  var owners = List.filled(matrices.size, List<Int>())
  for number, variant in variants {
    invariant are_owners(owners, variants[..number]) and owners.size == matrices.size

    add_owner(edit owners, number, variant.own)
  }

  Layout { matrices, shared_files, variants, own_files, owners }
}

fn add_owner(edit owners: List<List<Int>>, variant: Int, files: [Int]) {
  claim owners.size == old owners.size
  claim every file in 0..owners.size {
    every each: Int {
      owners[file].has(each)
        == ((old owners)[file].has(each) or (each == variant and files.has(file)))
    }
  }

  for added in files { owners[added].push(variant) }
}

// The files of a variant's matrix, in merge order.
pub fn Layout.files_of(self, variant: Int) -> List<Int> { @shared_files + @variants[variant].own }

pub fn Layout.all_files(self) -> List<Int> { @shared_files + @own_files }

pub fn Layout.is_own(self, file: Int) -> Bool {
  claim result == @own_files.has(file)

  not @owners[file].is_empty()
}

// The variants that a file's entries apply to.
pub fn Layout.variants_with(self, file: Int) -> List<Int> {
  claim if @shared_files.has(file) or @own_files.has(file) { are_variants_with(result, self, file) }

  if @is_own(file) { @owners[file] } else { List.filled_by(@variants.size, variant => variant) }
}

// The variant's matrix has the file.
pub spec fn applies_to(layout: Layout, file: Int, variant: Int) -> Bool {
  0 <= variant < layout.variants.size
    and (layout.shared_files.has(file) or layout.variants[variant].own.has(file))
}

// There's a variant, none is there twice, and no file is both shared and own.
pub spec fn can_be_laid_out(file_count: Int, shared_files: [Int], variants: [Variant]) -> Bool {
  variants.size > 0
    and variants.all_distinct(variant => variant.file)
    and (every file in shared_files { 0 <= file < file_count })
    and every variant in variants {
      every file in variant.own { 0 <= file < file_count and not shared_files.has(file) }
    }
}

spec fn are_own_files(files: [Int], variants: [Variant]) -> Bool {
  files.all_distinct(file => file)
    and (every file in files {
      any variant in variants { variant.own.has(file) }
    })
    and every variant in variants {
      every file in variant.own { files.has(file) }
    }
}

spec fn are_owners(owners: [List<Int>], variants: [Variant]) -> Bool {
  every file in 0..owners.size {
    every number: Int {
      owners[file].has(number) == (0 <= number < variants.size and variants[number].own.has(file))
    }
  }
}
