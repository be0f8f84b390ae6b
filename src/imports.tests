import file_details
import io
import json
import system { FakeDisk }
import ./variants

with Fs, Disk, FileInfo, FileControl = FakeDisk.new()

// Writes a file with these imports and variants, and one include to know it by.
fn write(file: Str, imports: [Text], listed: [Text] = []) {
  links = "\"import\": {json.encode(copy imports)}, \"variants\": {json.encode(copy listed)}"
  Fs.write_file("repo/{file}", "\{{links}, \"include\": [\{\"x\": 1}]}")
}

fn files_from(top_file: Str) -> Files {
  load(Project.open("repo", top_file, name => system.any_path(name)), top_file)
}

fn order_from(top_file: Str) -> List<Text> {
  layout = variants.lay_out(files_from(top_file))
  layout.shared_files.map(file => layout.matrices[file].includes[0].place.file)
}

test "imports come before their importer, in the order that it lists them" {
  write("top", ["parts/b", "a"])
  write("parts/b", ["c"])
  write("parts/c", [])
  write("a", [])
  write("unused", ["nothing"])
  expect order_from("top") == ["parts/c", "parts/b", "a", "top"]
}

test "a file that's imported twice is merged once, and isn't a cycle" {
  write("top", ["left", "right", "./left"])
  write("left", ["base"])
  write("right", ["alias"])
  write("base", [])
  file_details.make_symlink("base", "repo/alias")
  expect order_from("top") == ["base", "left", "right", "top"]
}

test "a cycle names the files that form it, and not those that lead to it" {
  write("top", ["leaf", "a"])
  write("leaf", [])
  write("a", ["parts/b"])
  write("parts/b", ["../leaf", "c"])
  write("parts/c", ["../a"])
  expect order_from("top") fails :import_cycle(["a", "parts/b", "parts/c"])
}

test "a file that imports itself is a cycle, even through a link" {
  write("top", [each("top", "./top", "here/top")])
  file_details.make_symlink(".", "repo/here")
  expect order_from("top") fails :import_cycle(["top"])
}

test "a bad import is blamed on the file that has it" {
  write("top", ["parts/a"])
  write("parts/a", ["b"])
  expect order_from("top") fails :unreadable(
    Reference { name: "b", imported_by: "parts/a" },
    :missing,
  )
  Fs.write_file("repo/parts/b", "[]")
  expect order_from("top") fails :malformed("parts/b", "must be an object")
}

test "a file that's missing or malformed is reported before a cycle" {
  write("top", ["top", "a"])
  write("a", ["b"])
  expect order_from("top") fails :unreadable(Reference { name: "b", imported_by: "a" }, :missing)
  Fs.write_file("repo/b", "[]")
  expect order_from("top") fails :malformed("b", _)
}

// With so few files, random imports often meet or form a cycle. Names recur in different folders,
// so the same import means different files in different places.
const paths: List<Text> = ["a", "b", "ci/a", "ci/b", "ci/deep/a", "ci/deep/b", "lib/a", "lib/b"]

type File = Int where 0 <= it < 8
type Spelling = shortest | dotted | by_way_of_top | link_to_file | link_to_folder

data Import { from: File, to: File, spelling: Spelling }

// A name for the file `to`, as a file in `folder` could write it. A folder ends with its slash.
fn spelled(folder: Str, to: File, spelling: Spelling) -> Text {
  up = "../".repeat(folder.count("/"))
  shortest: Text = paths[to].strip_prefix(folder) else "{up}{paths[to]}"
  match spelling {
    :shortest => shortest
    :dotted => ".//{shortest}"
    :by_way_of_top => "{up}lib/../{paths[to]}"
    :link_to_file => "{up}links/{to}"
    :link_to_folder => "{up}shortcut/../../{paths[to]}"
  }
}

fn write_project(imports: [Import], listings: [Import] = []) {
  io.make_folders("repo/links")
  project = io.Folder.open_to_edit("repo")
  file_details.make_symlink("ci/deep", "repo/shortcut")
  for file, path in paths {
    file_details.make_symlink_below(project, "links/{file}", "../{path}")
    folder = path[..path.size - 1]
    own = imports.filter(each => each.from == file)
    listed = listings.filter(each => each.from == file)
    write(
      path,
      own.map(each => spelled(folder, each.to, each.spelling)),
      listed.map(each => spelled(folder, each.to, each.spelling)),
    )
  }
}

// The files that a plain recursive walk merges, or none if it comes back to a file that it's in.
fn walked(imports: [Import], trail: [Int], take done: List<Int>, file: Int) -> List<Int>? {
  if trail.has(file) { return none }
  if done.has(file) { return done }
  var order = done
  for each in imports {
    if each.from == file { order = try walked(imports, trail + [file], order, each.to) }
  }

  order + [file]
}

fn expect_cycle(files: [Text], links: [Import]) {
  expect not files.is_empty() and Set.of(files).size == files.size
  for at, file in files {
    next = files[(at + 1) % files.size]
    expect links.any(each => paths[each.from] == file and paths[each.to] == next)
  }
}

fn expect_plain_walk(imports: [Import], top: File, spelling: Spelling) {
  write_project(imports)
  expected = walked(imports, [], [], top)
  order = order_from(spelled("", top, spelling)) catch :import_cycle(files) {
    expect expected is none
    expect_cycle(files, imports)
    return
  }

  expect expected is some(numbers) and order == numbers.map(file => paths[file])
}

test "any imports give the order of a plain walk, or a real cycle" (
  imports: List<Import>,
  top: File,
  spelling: Spelling,
) {
  expect_plain_walk(imports, top, spelling)
}

// Most long lists of imports have a cycle, so here each one is turned to point down the ranks.
test "imports with no cycle are accepted, however they meet" (
  imports: List<Import>,
  ranks: [u8; 8],
  spelling: Spelling,
) {
  downward = imports.filter(each => each.from != each.to).map(each => {
    is_down = (ranks[each.from], each.from) > (ranks[each.to], each.to)
    if is_down { each } else { Import { ..each, from: each.to, to: each.from } }
  })

  top = downward.map(each => each.from).max_by(file => (ranks[file], file)) else 0
  expect walked(downward, [], [], top) is not none
  expect_plain_walk(downward, top, spelling)
}

// Most of these links are turned to point at a later file, so that most projects have no cycle.
fn mostly_onward(drawn: [(Import, u8)]) -> List<Import> {
  drawn.filter(((each, luck)) => each.from != each.to or luck % 16 == 7).map(((each, luck)) => {
    if each.from < each.to or luck % 16 == 7 {
      each
    } else {
      Import { ..each, from: each.to, to: each.from }
    }
  })
}

test "any imports and variants give the files of plain walks, or a refusal that's true" (
  drawn_imports: List<(Import, u8)>,
  drawn_listings: List<(Import, u8)>,
) {
  (imports, listings) = (mostly_onward(drawn_imports), mostly_onward(drawn_listings))
  write_project(imports, listings)
  has_no_cycle = walked(imports + listings, [], [], 0) is not none
  files = files_from(paths[0]) catch :import_cycle(named) {
    expect not has_no_cycle
    expect_cycle(named, imports + listings)
    return
  }

  expect has_no_cycle
  common = walked(imports, [], [], 0) else panic("there's no cycle")
  used = common.flat_map(file => listings.filter(each => each.from == file))
  listed = Set.of(used.map(each => each.to)).keys()
  matrices = listed.map(file => walked(imports, [], common, file) else panic("there's no cycle"))
  clashing = used.filter(each => common.has(each.to))
  nesting = listings.filter(
    each => not common.has(each.from) and matrices.any(matrix => matrix.has(each.from))
  )
  layout = variants.lay_out(files) catch problem {
    expect match problem {
      :shared_variant(variant, listed_by) =>
        clashing.any(each => paths[each.to] == variant and paths[each.from] == listed_by)
      :nested_variants(file) =>
        clashing.is_empty() and nesting.any(each => paths[each.from] == file)
      else => false
    }

    return
  }

  expect clashing.is_empty() and nesting.is_empty()
  expect layout.variants.filter_map(variant => variant.file) == listed.map(file => paths[file])
  for variant, matrix in matrices {
    expect layout.files_of(variant).map(file => files.paths[file])
      == matrix.map(file => paths[file])
  }
}
