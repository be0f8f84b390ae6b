// Follows the imports from a top-level file.

import graph { Graph }
import ./fragment
import ./matrix { Matrix }
import ./problem { Problem, Reference }
import ./project { Project }

// Returns the matrix of each file that `top_file` leads to. Each is there once, after those of the
// files that it imports, so an importer's includes override its fragments'.
pub fn load(project: Project, top_file: Str) -> List<Matrix> fails Problem {
  // Files are numbered as they're found, and read in that order. A loop does this, since a long
  // chain of imports would overflow the small stack that an async call gets.
  var found = Map<Text, Reference>(), matrices = List<Matrix>(), imports = List<List<Int>>()
  top = Reference { name: top_file }
  found[project.locate(top)] = top
  while matrices.size < found.size {
    path = found.key_at(matrices.size)
    parsed = fragment.parse(path, project.read(path, found.value_at(matrices.size)))
    references = parsed.imports.map(name => Reference { name, imported_by: path })
    imports.push(references.map(each => found.position_or_insert(project.locate(each), each)))
    matrices.push(parsed.matrix)
  }

  merge_order(found.keys(), Graph.of_lists(imports)).map(file => matrices[file])
}

// Returns the files' numbers, depth first from the top-level file, which is number 0.
fn merge_order(paths: [Text], imports: Graph) -> List<u32> fails Problem {
  _ = imports.reverse_toposort() catch cycle {
    fail Problem.import_cycle(cycle.nodes.map(file => paths[file]))
  }

  // allow(slow-guard): It checks a list of one item.
  imports.postorder([0])
}
