// Holds on to the project folder for one call, and finds and reads the files in it. This is the
// only module that touches files.

import file_details
import grants
import io
import system
import ./problem { Problem, Reference }

// Linux takes more links than this in one name to be a loop.
const max_links = 40

// Contents are only read through `files`, which can't reach outside the folder even if a link is
// swapped in after `locate` has run.
pub type Project {
  // Where the folder really is, for looking up names. It has no link in it, so switching one
  // doesn't change it.
  folder: Path,
  // What the caller named it. This is never followed again, since it may lead elsewhere by now.
  alias: Text,
  identity: Identity,
  files: grants.Readable,
}

// Tells a folder from any other that's moved to its place.
data Identity { device: Int, inode: Int }

// Finds the folder that the caller named, and holds on to it. A refusal is blamed on `top_file`.
// `as_path` is passed in, since this module handles names from the files, and so package.stet
// doesn't let it make a path that could lead anywhere.
pub fn Project.open(alias: Str, top_file: Str, as_path: pure fn(Str) -> Path) -> Project
    fails Problem {
  top = Reference { name: top_file }
  refuse_if_absolute(top)
  real_path = io.real_path(as_path(alias)) catch error { fail lookup_problem(top, error) }
  folder = as_path(real_path)
  Project { folder, alias, identity: identity_of(folder, top), files: grants.readable(folder) }
}

// Refuses if another folder has taken this one's place since `open`, and blames that on `top`.
pub fn Project.refuse_if_replaced(self, top: Reference) fails Problem {
  if identity_of(@folder, top) != @identity { fail Problem.unreadable(file: top, reason: :changed) }
}

fn identity_of(folder: Path, top: Reference) -> Identity fails Problem {
  found = io.stat(folder) catch error { fail lookup_problem(top, error) }
  stat = found else fail Problem.unreadable(file: top, reason: :missing)
  Identity { device: stat.device, inode: stat.inode }
}

// Returns the file's path from the project folder, with no `.`, `..` or symbolic link in it. So a
// file has one path however it's spelled, which is how cycles and repeated imports are noticed.
pub fn Project.locate(self, reference: Reference) -> Text fails Problem {
  refuse_if_absolute(reference)
  @resolve(from_top(reference)) catch error { fail lookup_problem(reference, error) }
}

// Reads the file that `locate` found at `path` for `reference`.
pub fn Project.read(self, path: Str, reference: Reference) -> List<u8> fails Problem {
  @files.read(if path.is_empty() { "." } else { path }) catch error {
    fail Problem.unreadable(file: reference, reason: error.reason)
  }
}

// A link's absolute target may begin with the alias. That means this folder, but `file_details`
// doesn't know it, and denies the path. So its links are then replaced here, one at a time.
fn Project.resolve(self, take path: Text) -> Text fails io.Error {
  for _ in 0..=max_links {
    return file_details.resolve_inside_text(@folder, path, :follow) catch error {
      if error.reason is not :denied { fail error }
      path = @without_first_link(path) else fail error
      continue
    }
  }

  fail io.error(@folder, :invalid)
}

// Puts the first link's target in its place. Returns none if there's no link, or if it leads out.
fn Project.without_first_link(self, path: Str) -> Text? fails io.Error {
  parts = path.split('/').list()
  for at, part in parts {
    if part is "" | "." | ".." { continue }
    place = file_details.resolve_inside(@folder, parts[..at + 1].join("/"), :keep_link)
    bytes = file_details.link_target(place) catch io.Error { reason: :invalid, .. } { continue }
    target = system.decode_file_name(bytes)
    start = if target.starts_with("/") {
      try @within_folder(target)
    } else {
      (parts[..at] + [target[..]]).join("/")
    }

    return ([".", start[..]] + parts[at + 1..]).join("/")
  }

  none
}

// Returns what follows the folder or its alias in an absolute path, without following either.
fn Project.within_folder(self, path: Str) -> Text? fails io.Error {
  alias: Text = if @alias.starts_with("/") { @alias } else { "{io.real_path(".")}/{@alias}" }
  (parts, folder) = (parts_of(path), @folder.display())
  rest = try (parts.strip_prefix(parts_of(folder)) else parts.strip_prefix(parts_of(alias)))
  rest.join("/")
}

fn parts_of(path: Str) -> List<Str> { path.split('/').filter(part => part is not "" | ".") }

fn refuse_if_absolute(reference: Reference) fails Problem {
  if reference.name.starts_with("/") { fail Problem.out_of_reach(reference) }
}

// A lookup is denied if it leaves the project folder, or passes a folder that's closed.
fn lookup_problem(reference: Reference, error: io.Error) -> Problem {
  if error.reason is :denied { return :out_of_reach(reference) }
  :unreadable(file: reference, reason: error.reason)
}

// An import is relative to the folder of the file that it's written in.
fn from_top(reference: Reference) -> Text {
  importer = reference.imported_by else return reference.name
  slash = importer.find_last('/') else return reference.name
  "{importer[..slash]}/{reference.name}"
}
