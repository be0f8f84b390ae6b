// Sorts a project's files into the shared ones and each variant's own.

import ./file_order { has_cycle, is_merge_order }
import ./imports { Files, are_numbered }
import ./layout { Layout, Variant }
import ./problem { Problem }

pub fn lay_out(take files: Files) -> Layout fails Problem {
  proved require are_numbered(files) and not has_cycle(files.imports)
  claim if succeeds { is_layout_of(result, old files) }
  claim if fails Problem(problem) { names_bad_variant(problem, old files) }

  // Only imports are followed. A variant may import a shared file, which mustn't move that file.
  shared_files = imported_from(files, 0)
  shared_set = Set.of(shared_files)
  listed = listed_variants(files, shared_files, shared_set)
  var variants = List<Variant>()
  for at, file in listed {
    invariant variants.size == at and every i in 0..at {
      is_variant_of(variants[i], listed[i], shared_files, files)
        and has_good_files(variants[i], shared_files, files)
    }

    variants.push(variant_of(files, file, shared_files, shared_set))
  }

  prove every file in listed {
    any variant in variants { variant.file == files.paths[file] }
  }

  prove are_variants_of(variants, shared_files, files)
  prove if listed.size > 0 { is_listed(listed[0], shared_files, files) }
  if variants.is_empty() { variants.push(Variant { file: none, own: [] }) }
  Layout.new(files.matrices, shared_files, variants)
}

// Returns the files that the shared ones list as variants, each in its first place.
fn listed_variants(files: Files, shared_files: [Int], shared_set: Set<Int>) -> List<Int>
    fails Problem {
  proved require are_numbered(files) and are_shared(shared_files, shared_set, files)
  claim if fails Problem(problem) { names_bad_variant(problem, files) }
  claim if succeeds {
    result.all_distinct(file => file)
      and (every listed in result {
        0 <= listed < files.paths.size
          and is_listed(listed, shared_files, files)
          and not shared_files.has(listed)
      })
      and every file in shared_files {
        every listed in files.variants[file] { result.has(listed) }
      }
  }

  for at, file in shared_files {
    invariant every earlier in shared_files[..at] {
      every listed in files.variants[earlier] { not shared_files.has(listed) }
    }

    if files.variants[file].first_where(listed => shared_set.has(listed)) is some(listed) {
      fail Problem.shared_variant(variant: files.paths[listed], listed_by: files.paths[file])
    }
  }

  Set.of(shared_files.flat_map(file => files.variants[file])).keys()
}

fn variant_of(files: Files, listed: Int, shared_files: [Int], shared_set: Set<Int>) -> Variant
    fails Problem {
  proved require are_numbered(files)
    and not has_cycle(files.imports)
    and are_shared(shared_files, shared_set, files)
  proved require 0 <= listed < files.paths.size and is_listed(listed, shared_files, files)
  claim if fails Problem(problem) { names_bad_variant(problem, files) }
  claim if succeeds {
    is_variant_of(result, listed, shared_files, files)
      and has_good_files(result, shared_files, files)
  }

  order = imported_from(files, listed)
  own = order.filter(file => not shared_set.has(file))
  if own.first_where(file => not files.variants[file].is_empty()) is some(file) {
    prove order.has(file) and is_own(file, shared_files, files)
    fail Problem.nested_variants(files.paths[file])
  }

  Variant { file: files.paths[listed], own }
}

spec fn are_shared(shared_files: [Int], shared_set: Set<Int>, files: Files) -> Bool {
  is_merge_order(shared_files, files.imports, 0)
    and every file: Int { shared_set.has(file) == shared_files.has(file) }
}

spec fn has_good_files(variant: Variant, shared_files: [Int], files: Files) -> Bool {
  every file in variant.own {
    0 <= file < files.paths.size and not shared_files.has(file) and files.variants[file].is_empty()
  }
}

// Returns `start` and all that it leads to by imports, in merge order.
fn imported_from(files: Files, start: Int) -> List<Int> {
  proved require are_numbered(files) and not has_cycle(files.imports)
  proved require 0 <= start < files.paths.size
  claim is_merge_order(result, files.imports, start)

  file_order.merge_order(files.imports, start) catch _ {
    prove false  // So the panic is never reached.
    panic("cycles were refused")
  }
}

// The variants are just those that the shared files list, and no own file lists any.
pub spec fn is_layout_of(layout: Layout, files: Files) -> Bool {
  identical(layout.matrices, files.matrices)
    and is_merge_order(layout.shared_files, files.imports, 0)
    and (every variant in layout.variants {
      every file in variant.own { files.variants[file].is_empty() }
    })
    and if layout.shared_files.all(file => files.variants[file].is_empty()) {
      layout.variants.size == 1
        and layout.variants[0].file is none
        and layout.variants[0].own.is_empty()
    } else {
      are_variants_of(layout.variants, layout.shared_files, files)
    }
}

spec fn are_variants_of(variants: [Variant], shared_files: [Int], files: Files) -> Bool {
  (every file in shared_files {
    every listed in files.variants[file] {
      not shared_files.has(listed)
        and any variant in variants { variant.file == files.paths[listed] }
    }
  })
    and every variant in variants {
      any listed in 0..files.paths.size {
        is_listed(listed, shared_files, files)
          and is_variant_of(variant, listed, shared_files, files)
      }
    }
}

spec fn is_listed(listed: Int, shared_files: [Int], files: Files) -> Bool {
  any file in shared_files { files.variants[file].has(listed) }
}

// The variant has the listed file's path. It owns what that file leads to, less the shared files.
spec fn is_variant_of(variant: Variant, listed: Int, shared_files: [Int], files: Files) -> Bool {
  variant.file == files.paths[listed] and any order: List<Int> {
    is_merge_order(order, files.imports, listed)
      and variant.own == order.filter(file => not shared_files.has(file))
  }
}

// The refusal is one of the two for variants, and the files that it names really have the fault.
pub spec fn names_bad_variant(problem: Problem, files: Files) -> Bool {
  any shared_files: List<Int> {
    is_merge_order(shared_files, files.imports, 0) and match problem {
      :shared_variant(variant, listed_by) => any file in shared_files {
        files.paths[file] == listed_by and any listed in files.variants[file] {
          files.paths[listed] == variant and shared_files.has(listed)
        }
      }
      :nested_variants(path) => any file in 0..files.paths.size {
        files.paths[file] == path
          and not files.variants[file].is_empty()
          and is_own(file, shared_files, files)
      }
      else => false
    }
  }
}

spec fn is_own(file: Int, shared_files: [Int], files: Files) -> Bool {
  not shared_files.has(file) and any listed in 0..files.paths.size {
    is_listed(listed, shared_files, files) and any order: List<Int> {
      is_merge_order(order, files.imports, listed) and order.has(file)
    }
  }
}
