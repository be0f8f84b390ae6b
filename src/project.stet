// The project folder. This is the only module that touches files.

import file_details
import grants
import ./problem { Problem, Reference }

// Contents are only read through `files`, which can't reach outside the folder even if a link is
// swapped in after `locate` has run. `folder` is only for looking up names.
pub type Project { folder: Path, files: grants.Readable }

pub fn Project.new(folder: Path) -> Project { Project { folder, files: grants.readable(folder) } }

// Returns the file's path from the project folder, with no `.`, `..` or symbolic link in it. So a
// file has one path however it's spelled, which is how cycles and repeated imports are noticed.
pub fn Project.locate(self, reference: Reference) -> Text fails Problem {
  if reference.name.starts_with("/") { fail Problem.out_of_reach(reference) }
  file_details.resolve_inside_text(@folder, from_top(reference), :follow) catch error {
    if error.reason is :denied { fail Problem.out_of_reach(reference) }
    fail Problem.unreadable(file: reference, reason: error.reason)
  }
}

// Reads the file that `locate` found at `path` for `reference`.
pub fn Project.read(self, path: Str, reference: Reference) -> List<u8> fails Problem {
  @files.read(if path.is_empty() { "." } else { path }) catch error {
    fail Problem.unreadable(file: reference, reason: error.reason)
  }
}

// An import is relative to the folder of the file that it's written in.
fn from_top(reference: Reference) -> Text {
  importer = reference.imported_by else return reference.name
  slash = importer.find_last('/') else return reference.name
  "{importer[..slash]}/{reference.name}"
}
