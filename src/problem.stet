// The reasons that a matrix is refused.

import system
import ./matrix { Place }
import ./quoting { escaped, word }

// A file's name as it was written, and the file that imports it or lists it as a variant. The
// top-level file has none.
pub data Reference { name: Text, imported_by: Text? = none }

Reference is Shown {
  fn text(self) -> Text {
    importer = @imported_by else return word(@name)
    "{word(@name)} (imported by {word(importer)})"
  }
}

// Why no jobs were listed. Its text is one line that's safe to print. Its fields aren't escaped.
pub type Problem =
  // The name is absolute, leads out of the project folder, or passes a folder that's closed to us.
  | out_of_reach(Reference)
  // The file is missing, or can't be read for another reason.
  | unreadable(file: Reference, reason: system.FsError)
  // A file isn't written as a matrix. The reason says what the mistake is, and usually where.
  | malformed(file: Text, reason: Text)
  // Each of these files imports the next or lists it as a variant, and so does the last the first.
  | import_cycle(List<Text>)
  // An exclusion names a key that isn't an axis in any variant that it applies to.
  | unknown_axis(exclusion: Place, key: Text)
  // A file that's listed as a variant is also one of the shared files.
  | shared_variant(variant: Text, listed_by: Text)
  // This is one of a variant's own files, and it lists variants.
  | nested_variants(Text)

Problem is Shown {
  fn text(self) -> Text {
    match self {
      :out_of_reach(file) => "{file} is outside the project folder, or in a folder that's closed"
      :unreadable(file, reason) => "can't read {file}: {reason}"
      :malformed(file, reason) => "{word(file)}: {escaped(reason)}"
      :import_cycle(files) => {
        names = (files + files.first_items(1)).map(file => word(file))
        "cycle of imports: {names.join(" -> ")}"
      }
      :unknown_axis(at, key) => {
        "{word(at.file)}: exclude[{at.index}] names {word(key)}, which isn't an axis"
      }
      :shared_variant(variant, listed_by) => {
        "{word(variant)}, listed by {word(listed_by)}, is both a variant and a shared file"
      }
      :nested_variants(file) => "{word(file)} is a variant's own file, and lists variants"
    }
  }
}
