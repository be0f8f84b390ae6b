// Follows the imports from a top-level file.

import ./fragment
import ./import_order { are_all_reached, are_in_range }
import ./matrix { Matrix }
import ./problem { Problem, Reference }
import ./project { Project }

// Returns the matrix of each file that `top_file` leads to. Each is there once, after those of the
// files that it imports, so an importer's includes override its fragments'.
pub fn load(project: Project, top_file: Str) -> List<Matrix> fails Problem {
  // Files are numbered as they're found, and read in that order. A loop does this, since a long
  // chain of imports would overflow the small stack that an async call gets.
  var found = Map<Text, Reference>(), matrices = List<Matrix>(), imports = List<List<Int>>()
  top = Reference { name: top_file }
  found[project.locate(top)] = top
  while matrices.size < found.size {
    invariant imports.size == matrices.size <= found.size and found.size > 0
    invariant every list in imports {
      every file in list { 0 <= file < found.size }
    }

    invariant every file in 1..found.size {
      any importer in 0..min(file, imports.size) { imports[importer].has(file) }
    }

    path = copy found.key_at(matrices.size)
    parsed = fragment.parse(path, project.read(path, found.value_at(matrices.size)))
    imports.push(number_imports(project, edit found, path, parsed.imports))
    matrices.push(parsed.matrix)
  }

  order = import_order.merge_order(imports) catch cycle {
    fail Problem.import_cycle(cycle.files.map(file => found.key_at(file)))
  }

  order.map(file => matrices[file])
}

// Returns the number of the file that each name leads to. A file that's new is added to `found`.
fn number_imports(
  project: Project,
  edit found: Map<Text, Reference>,
  importer: Str,
  names: [Text],
) -> List<Int> fails Problem {
  claim found.size >= old found.size
  claim if succeeds {
    every file in result { 0 <= file < found.size }
  }

  claim if succeeds {
    every file in old found.size..found.size { result.has(file) }
  }

  var numbers = List<Int>()
  for name in names {
    reference = Reference { name, imported_by: importer }
    numbers.push(found.position_or_insert(project.locate(reference), reference))
  }

  numbers
}
