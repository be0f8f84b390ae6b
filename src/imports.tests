import file_details
import json
import system { FakeDisk }

with Fs, Disk, FileInfo, FileControl = FakeDisk.new()

// Writes a file with these imports, and one include to know it by.
fn write(file: Str, imports: [Text]) {
  Fs.write_file(
    "repo/{file}",
    "\{\"import\": {json.encode(copy imports)}, \"include\": [\{\"x\": 1}]}",
  )
}

fn order_from(top_file: Str) -> List<Text> {
  load(Project.new("repo"), top_file).map(matrix => matrix.includes[0].place.file)
}

test "imports come before their importer, in the order that it lists them" {
  write("top", ["parts/b", "a"])
  write("parts/b", ["c"])
  write("parts/c", [])
  write("a", [])
  write("unused", ["nothing"])
  expect order_from("top") == ["parts/c", "parts/b", "a", "top"]
}

test "a file that's imported twice is merged once, and isn't a cycle" {
  write("top", ["left", "right", "./left"])
  write("left", ["base"])
  write("right", ["alias"])
  write("base", [])
  file_details.make_symlink("base", "repo/alias")
  expect order_from("top") == ["base", "left", "right", "top"]
}

test "a cycle names the files that form it, and not those that lead to it" {
  write("top", ["leaf", "a"])
  write("leaf", [])
  write("a", ["parts/b"])
  write("parts/b", ["../leaf", "c"])
  write("parts/c", ["../a"])
  expect order_from("top") fails :import_cycle(["a", "parts/b", "parts/c"])
}

test "a file that imports itself is a cycle, even through a link" {
  write("top", [each("top", "./top", "here/top")])
  file_details.make_symlink(".", "repo/here")
  expect order_from("top") fails :import_cycle(["top"])
}

test "a bad import is blamed on the file that has it" {
  write("top", ["parts/a"])
  write("parts/a", ["b"])
  expect order_from("top") fails :unreadable(
    Reference { name: "b", imported_by: "parts/a" },
    :missing,
  )
  Fs.write_file("repo/parts/b", "[]")
  expect order_from("top") fails :malformed("parts/b", "must be an object")
}

// With so few files, random imports often meet or form a cycle.
type File = Int where 0 <= it < 5

// The files that a plain recursive walk merges, or none if it comes back to a file that it's in.
fn walked(edges: [(File, File)], trail: [Int], take done: List<Int>, file: Int) -> List<Int>? {
  if trail.has(file) { return none }
  if done.has(file) { return done }
  var order = done
  for (from, to) in edges {
    if from == file { order = try walked(edges, trail + [file], order, to) }
  }

  order + [file]
}

test "any imports give the order of a plain walk, or a real cycle" (edges: List<(File, File)>) {
  for file in 0..5 {
    write("{file}", edges.filter(edge => edge.0 == file).map(edge => "{edge.1}"))
  }

  expected = walked(edges, [], [], 0)
  order = order_from("0") catch :import_cycle(files) {
    expect expected is none and not files.is_empty() and Set.of(files).size == files.size
    for at, file in files {
      expect edges.any(((from, to)) => "{from}" == file and "{to}" == files[(at + 1) % files.size])
    }

    return
  }

  expect expected is some(numbers) and order == numbers.map(file => "{file}")
}
