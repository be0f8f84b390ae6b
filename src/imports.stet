// Follows the imports and the variants from a top-level file.

import ./fragment
import ./file_order { are_all_reached, are_in_range, has_cycle, is_cycle }
import ./matrix { Matrix }
import ./problem { Problem, Reference }
import ./project { Project }

// The files that a top-level file leads to. Each is numbered by its position in these lists, and
// the top-level file is 0.
pub data Files {
  paths: List<Text>,
  matrices: List<Matrix>,
  imports: List<List<Int>>,
  variants: List<List<Int>>,
}

// Returns the files that `top_file` leads to, unless they have a cycle.
pub fn load(project: Project, top_file: Str) -> Files fails Problem {
  claim if succeeds { are_numbered(result) and not has_cycle(result.imports) }
  claim if succeeds {
    any read_all(_, name) returned files { name == top_file and identical(result, files) }
  }

  // Once the files are read, they're refused exactly when they have a cycle, and one is named.
  claim if fails { read_all called }
  claim every read_all(_, _) returned files {
    fails == has_cycle(links_of(files))
      and if fails Problem(problem) { names_cycle(problem, files) }
  }

  files = read_all(project, top_file)
  refuse_cycles(files)
  files
}

// Reads each file that `top_file` leads to, and no other.
fn read_all(project: Project, top_file: Str) -> Files fails Problem {
  claim fails == has_met_bad_file()
  claim if succeeds { are_numbered(result) }
  claim if succeeds { leads_to(top_file, none, result.paths[0]) }
  claim if succeeds {
    every file in 0..result.paths.size {
      was_read(
        result.paths[file],
        result.matrices[file],
        result.imports[file],
        result.variants[file],
        result.paths,
      )
    }
  }

  // Files are numbered as they're found, and read in that order. A loop does this, since a long
  // chain of imports would overflow the small stack that an async call gets.
  var found = Map<Text, Reference>(), matrices = List<Matrix>()
  var imports = List<List<Int>>(), variants = List<List<Int>>()
  top = Reference { name: top_file }
  found[project.locate(top)] = top
  while matrices.size < found.size {
    invariant not has_met_bad_file()
    invariant imports.size == variants.size == matrices.size
    invariant matrices.size <= found.size and found.size > 0
    invariant every list in imports {
      every file in list { 0 <= file < found.size }
    }

    invariant every list in variants {
      every file in list { 0 <= file < found.size }
    }

    invariant every file in 1..found.size {
      any finder in 0..min(file, imports.size) {
        imports[finder].has(file) or variants[finder].has(file)
      }
    }

    invariant leads_to(top_file, none, found.key_at(0))
    invariant every file in 0..matrices.size {
      was_read(found.key_at(file), matrices[file], imports[file], variants[file], found.keys())
    }

    path = copy found.key_at(matrices.size)
    parsed = fragment.parse(path, project.read(path, found.value_at(matrices.size)))
    imports.push(number_files(project, edit found, path, parsed.imports))
    variants.push(number_files(project, edit found, path, parsed.variants))
    matrices.push(parsed.matrix)
  }

  project.refuse_if_replaced(top)
  Files { paths: found.keys(), matrices, imports, variants }
}

// Returns the number of the file that each name leads to. A file that's new is added to `found`.
fn number_files(
  project: Project,
  edit found: Map<Text, Reference>,
  importer: Str,
  names: [Text],
) -> List<Int> fails Problem {
  claim fails == (Project.locate failed _)
  claim (old found).keys().is_prefix_of(found.keys())
  claim if succeeds { are_numbers_of(result, names, importer, found.keys()) }
  claim if succeeds {
    every file in old found.size..found.size { result.has(file) }
  }

  var numbers = List<Int>()
  for at, name in names {
    invariant are_numbers_of(numbers, names[..at], importer, found.keys())

    reference = Reference { name, imported_by: importer }
    numbers.push(found.position_or_insert(project.locate(reference), reference))
  }

  numbers
}

fn refuse_cycles(files: Files) fails Problem {
  proved require are_numbered(files)
  claim fails == has_cycle(links_of(files))
  claim if fails Problem(problem) { names_cycle(problem, files) }

  links = List.filled_by(files.paths.size, file => files.imports[file] + files.variants[file])
  _ = file_order.merge_order(links, 0) catch cycle {
    fail Problem.import_cycle(cycle.files.map(file => files.paths[file]))
  }
}

// What each file imports, and then what it lists as variants.
spec fn links_of(files: Files) -> [List<Int>] {
  range_list(0, files.paths.size).map(file => files.imports[file] + files.variants[file])
}

// No path has two numbers, and links lead from the top-level file to each of the others.
pub spec fn are_numbered(files: Files) -> Bool {
  files.paths.size == files.matrices.size == files.imports.size == files.variants.size
    and files.paths.all_distinct(path => path)
    and are_in_range(files.imports)
    and are_in_range(files.variants)
    and are_all_reached(links_of(files))
}

spec fn has_met_bad_file() -> Bool {
  Project.locate failed _
    or Project.read failed _
    or fragment.parse failed _
    or Project.refuse_if_replaced failed _
}

// `locate` found the file with this name at `path`.
spec fn leads_to(name: Str, importer: Text?, path: Str) -> Bool {
  any Project.locate(_, reference) returned located {
    reference.name == name and reference.imported_by == importer and located == path
  }
}

// Each number is that of the file which the name beside it leads to.
spec fn are_numbers_of(numbers: [Int], names: [Text], importer: Text, paths: [Text]) -> Bool {
  numbers.size == names.size and every at in 0..names.size {
    0 <= numbers[at] < paths.size and leads_to(names[at], importer, paths[numbers[at]])
  }
}

// The matrix, imports and variants are those that were parsed from the file at `path`.
spec fn was_read(
  path: Text,
  matrix: Matrix,
  imports: [Int],
  variants: [Int],
  paths: [Text],
) -> Bool {
  any fragment.parse(file, contents) returned parsed {
    file == path
      and Project.read(path: path) returned contents
      and identical(parsed.matrix, matrix)
      and are_numbers_of(imports, parsed.imports, path, paths)
      and are_numbers_of(variants, parsed.variants, path, paths)
  }
}

spec fn names_cycle(problem: Problem, files: Files) -> Bool {
  problem is :import_cycle(named) and any cycle: List<Int> {
    is_cycle(cycle, links_of(files)) and named.size == cycle.size and every at, file in cycle {
      0 <= file < files.paths.size and named[at] == files.paths[file]
    }
  }
}
