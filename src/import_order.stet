// Puts files in the order that they're merged, or finds a cycle of imports. Files are numbered, the
// top-level file is 0, and `imports[file]` has the files that it imports.

pub data Cycle { files: List<Int> }

// How far the walk has got with a file. The number is its position in the trail or in the order.
type Mark = unseen | on_trail(Int) | ordered(Int)

// Lists the files that `start` leads to, by walking depth first. The graph library has such a walk,
// but its claims don't cover cycles. A loop does this, since a long chain of imports would overflow
// the small stack that an async call gets.
pub fn merge_order(imports: [List<Int>], start: Int) -> List<Int> fails Cycle {
  proved require are_in_range(imports) and 0 <= start < imports.size
  claim terminates
  claim if succeeds { is_merge_order(result, imports, start) }
  claim if fails Cycle(cycle) { is_cycle(cycle.files, imports) }
  claim if succeeds and start == 0 and are_all_reached(imports) {
    (every file in 0..imports.size { result.has(file) }) and not has_cycle(imports)
  }

  // The trail is the files that the walk is inside. `followed` counts each file's finished imports.
  var trail: List<Int> = [start], order = List<Int>()
  var marks = List.filled(imports.size, Mark.unseen), followed = List.filled(imports.size, 0)
  marks[start] = :on_trail(0)
  while trail.last() is some(file) {
    invariant are_marked(marks, trail, order)
    invariant marks[start] is not :unseen
    invariant every each in 0..imports.size {
      marks[each] is :unseen or each == start or any importer in 0..imports.size {
        marks[importer] is not :unseen and imports[importer].has(each)
      }
    }

    // Each file on the trail imports the next, so an import of one of them closes a cycle.
    invariant is_chain(trail, imports)

    // A file is only ordered once all of its imports are.
    invariant follows_imports(order, imports)

    invariant every each in 0..imports.size {
      0 <= followed[each] <= imports[each].size
        and every k in 0..followed[each] { marks[imports[each][k]] is :ordered(_) }
    }

    decreases (
      marks.count(mark => mark is :unseen),
      trail.size,
      if trail.last() is some(last) { imports[last].size - followed[last] } else { 0 },
    )

    if imports[file].get(followed[file]) is some(imported) {
      match marks[imported] {
        :unseen => {
          marks[imported] = :on_trail(trail.size)
          trail.push(imported)
        }
        :on_trail(at) => fail Cycle { files: trail[at..] }
        :ordered(_) => followed[file] += 1
      }
    } else {
      marks[file] = :ordered(order.size)
      order.push(file)
      _ = trail.pop()
    }
  }

  prove if start == 0 and are_all_reached(imports) {
    (every file in 0..imports.size { order.has(file) }) and not has_cycle(imports)
  } by {
    has_every_file(order, imports, imports.size)
    prove every files: List<Int> { not is_cycle(files, imports) } by {
      no_cycle(files, order, imports)
    }
  }

  order
}

proof fn has_every_file(order: [Int], imports: [List<Int>], count: Int) {
  require are_all_reached(imports),
    order.has(0),
    follows_imports(order, imports),
    count <= imports.size
  claim every file in 0..count { order.has(file) }

  if count > 0 { has_every_file(order, imports, count - 1) }
}

// The first file of a cycle to be merged would have to come after the one that it imports.
proof fn no_cycle(files: [Int], order: [Int], imports: [List<Int>]) {
  require is_merge_order(order, imports, 0), every file in 0..imports.size { order.has(file) }
  claim not is_cycle(files, imports)

  prove if is_cycle(files, imports) { 0 <= files[0] < imports.size and order.has(files[0]) }

  if is_cycle(files, imports)
      and order.find_where(file => files.has(file)) is some(first)
      and files.find(order[first]) is some(at) {
    next = if at + 1 < files.size { files[at + 1] } else { files[0] }
    prove imports[order[first]].has(next)
  }
}

// The marks and the two lists agree on where each file is.
spec fn are_marked(marks: [Mark], trail: [Int], order: [Int]) -> Bool {
  (every at, file in trail {
    0 <= file < marks.size and marks[file] is :on_trail(i) and i == at
  })
    and (every at, file in order {
      0 <= file < marks.size and marks[file] is :ordered(i) and i == at
    })
    and every file, mark in marks {
      match mark {
        :unseen => true
        :on_trail(at) => 0 <= at < trail.size and trail[at] == file
        :ordered(at) => 0 <= at < order.size and order[at] == file
      }
    }
}

pub spec fn are_in_range(imports: [List<Int>]) -> Bool {
  imports.size > 0 and every list in imports {
    every file in list { 0 <= file < imports.size }
  }
}

// Each file but the top-level one is imported by one with a lower number, as it is if files are
// numbered as they're found.
pub spec fn are_all_reached(imports: [List<Int>]) -> Bool {
  every file in 1..imports.size {
    any importer in 0..file { imports[importer].has(file) }
  }
}

spec fn is_import(importer: Int, imported: Int, imports: [List<Int>]) -> Bool {
  0 <= importer < imports.size and imports[importer].has(imported)
}

// Each file imports the next.
spec fn is_chain(files: [Int], imports: [List<Int>]) -> Bool {
  every at in 1..files.size { is_import(files[at - 1], files[at], imports) }
}

// Each file imports the next, the last imports the first, and none is there twice.
pub spec fn is_cycle(files: [Int], imports: [List<Int>]) -> Bool {
  files.size > 0
    and is_chain(files, imports)
    and is_import(files[files.size - 1], files[0], imports)
    and files.all_distinct(file => file)
}

pub spec fn has_cycle(imports: [List<Int>]) -> Bool {
  any files: List<Int> { is_cycle(files, imports) }
}

// All that a file imports comes before it.
spec fn follows_imports(order: [Int], imports: [List<Int>]) -> Bool {
  every at, file in order {
    0 <= file < imports.size and every imported in imports[file] {
      any before in 0..at { order[before] == imported }
    }
  }
}

// The files are just those that `start` leads to. Each is there once, after those that it imports.
pub spec fn is_merge_order(order: [Int], imports: [List<Int>], start: Int) -> Bool {
  order.has(start)
    and order.all_distinct(file => file)
    and follows_imports(order, imports)
    and every file in order {
      file == start or any importer in order { is_import(importer, file, imports) }
    }
}
