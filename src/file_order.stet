// Puts files in the order that they're merged, or finds a cycle among them. Files are numbered, the
// top-level file is 0, and `links[file]` has the files that it names. To order files, the links are
// just their imports. To look for a cycle, they're the variants too.

pub data Cycle { files: List<Int> }

// How far the walk has got with a file. The number is its position in the trail or in the order.
type Mark = unseen | on_trail(Int) | ordered(Int)

// Lists the files that `start` leads to, by walking depth first. The graph library has such a walk,
// but its claims don't cover cycles. A loop does this, since a long chain of imports would overflow
// the small stack that an async call gets.
pub fn merge_order(links: [List<Int>], start: Int) -> List<Int> fails Cycle {
  proved require are_in_range(links) and 0 <= start < links.size
  claim terminates
  claim if succeeds { is_merge_order(result, links, start) }
  claim if fails Cycle(cycle) { is_cycle(cycle.files, links) }
  claim if succeeds and start == 0 and are_all_reached(links) {
    (every file in 0..links.size { result.has(file) }) and not has_cycle(links)
  }

  // The trail is the files that the walk is inside. `followed` counts each file's finished links.
  var trail: List<Int> = [start], order = List<Int>()
  var marks = List.filled(links.size, Mark.unseen), followed = List.filled(links.size, 0)
  marks[start] = :on_trail(0)
  while trail.last() is some(file) {
    invariant are_marked(marks, trail, order)
    invariant marks[start] is not :unseen
    invariant every each in 0..links.size {
      marks[each] is :unseen
        or each == start
        or any source in 0..links.size { marks[source] is not :unseen and links[source].has(each) }
    }

    // Each file on the trail links to the next, so a link to one of them closes a cycle.
    invariant is_chain(trail, links)

    // A file is only ordered once all that it links to are.
    invariant follows_links(order, links)

    invariant every each in 0..links.size {
      0 <= followed[each] <= links[each].size
        and every k in 0..followed[each] { marks[links[each][k]] is :ordered(_) }
    }

    decreases (
      marks.count(mark => mark is :unseen),
      trail.size,
      if trail.last() is some(last) { links[last].size - followed[last] } else { 0 },
    )

    if links[file].get(followed[file]) is some(target) {
      match marks[target] {
        :unseen => {
          marks[target] = :on_trail(trail.size)
          trail.push(target)
        }
        :on_trail(at) => fail Cycle { files: trail[at..] }
        :ordered(_) => followed[file] += 1
      }
    } else {
      marks[file] = :ordered(order.size)
      order.push(file)
      _ = trail.pop()
    }
  }

  prove if start == 0 and are_all_reached(links) {
    (every file in 0..links.size { order.has(file) }) and not has_cycle(links)
  } by {
    has_every_file(order, links, links.size)
    prove every files: List<Int> { not is_cycle(files, links) } by { no_cycle(files, order, links) }
  }

  order
}

proof fn has_every_file(order: [Int], links: [List<Int>], count: Int) {
  require are_all_reached(links), order.has(0), follows_links(order, links), count <= links.size
  claim every file in 0..count { order.has(file) }

  if count > 0 { has_every_file(order, links, count - 1) }
}

// The first file of a cycle to be merged would have to come after the one that it links to.
proof fn no_cycle(files: [Int], order: [Int], links: [List<Int>]) {
  require is_merge_order(order, links, 0), every file in 0..links.size { order.has(file) }
  claim not is_cycle(files, links)

  prove if is_cycle(files, links) { 0 <= files[0] < links.size and order.has(files[0]) }

  if is_cycle(files, links)
      and order.find_where(file => files.has(file)) is some(first)
      and files.find(order[first]) is some(at) {
    next = if at + 1 < files.size { files[at + 1] } else { files[0] }
    prove links[order[first]].has(next)
  }
}

// The marks and the two lists agree on where each file is.
spec fn are_marked(marks: [Mark], trail: [Int], order: [Int]) -> Bool {
  (every at, file in trail {
    0 <= file < marks.size and marks[file] is :on_trail(i) and i == at
  })
    and (every at, file in order {
      0 <= file < marks.size and marks[file] is :ordered(i) and i == at
    })
    and every file, mark in marks {
      match mark {
        :unseen => true
        :on_trail(at) => 0 <= at < trail.size and trail[at] == file
        :ordered(at) => 0 <= at < order.size and order[at] == file
      }
    }
}

pub spec fn are_in_range(links: [List<Int>]) -> Bool {
  links.size > 0 and every list in links {
    every file in list { 0 <= file < links.size }
  }
}

// Each file but the top-level one is linked to by one with a lower number, as it is if files are
// numbered as they're found.
pub spec fn are_all_reached(links: [List<Int>]) -> Bool {
  every file in 1..links.size {
    any source in 0..file { links[source].has(file) }
  }
}

spec fn is_link(source: Int, target: Int, links: [List<Int>]) -> Bool {
  0 <= source < links.size and links[source].has(target)
}

// Each file links to the next.
spec fn is_chain(files: [Int], links: [List<Int>]) -> Bool {
  every at in 1..files.size { is_link(files[at - 1], files[at], links) }
}

// Each file links to the next, the last to the first, and none is there twice.
pub spec fn is_cycle(files: [Int], links: [List<Int>]) -> Bool {
  files.size > 0
    and is_chain(files, links)
    and is_link(files[files.size - 1], files[0], links)
    and files.all_distinct(file => file)
}

pub spec fn has_cycle(links: [List<Int>]) -> Bool {
  any files: List<Int> { is_cycle(files, links) }
}

// All that a file links to comes before it.
spec fn follows_links(order: [Int], links: [List<Int>]) -> Bool {
  every at, file in order {
    0 <= file < links.size and every target in links[file] {
      any before in 0..at { order[before] == target }
    }
  }
}

// The files are just those that `start` leads to. Each is there once, after those that it links to.
pub spec fn is_merge_order(order: [Int], links: [List<Int>], start: Int) -> Bool {
  order.has(start)
    and order.all_distinct(file => file)
    and follows_links(order, links)
    and every file in order {
      file == start or any source in order { is_link(source, file, links) }
    }
}
