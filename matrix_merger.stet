// Expands a job matrix from a file, the fragments that it imports and the variants that it lists.

import file_details
import grants
import io
import system
import ./src/expansion
import ./src/imports
import ./src/job { Job }
import ./src/merging { Merged }
import ./src/problem { Problem }
import ./src/project { Project }
import ./src/rules { are_jobs_of, excludes_unknown_axis, has_each_key_once }
import ./src/variants { is_layout_of, names_bad_variant }

// Lists the jobs of the matrix in `top_file`, whose name is relative to `project_folder`. It
// follows the file's imports and variants, and reads no file outside that folder.
//
// The combinations that aren't excluded come first, variant by variant, with the last axis varying
// fastest. Each has the extra keys of the includes that fit it. Then come the includes that became
// jobs of their own. Every job ends with the defaults that apply to it, for the keys that it lacks.
export fn expand(project_folder: Str, top_file: Str) waits -> List<Job> fails Problem {
  // Contents come only through the grant. The other functions only look up names.
  claim never uses files except [
    grants.Readable.read,
    io.real_path,
    io.stat,
    file_details.resolve_inside_text,
    file_details.resolve_inside,
    file_details.link_target,
  ]

  // The jobs are those of the files that were loaded, merged into a matrix for each variant.
  claim if succeeds {
    any imports.load(_, name) returned files {
      name == top_file and any merged: Merged {
        is_layout_of(merged.layout, files) and are_jobs_of(result, merged)
      }
    }
  }

  claim if succeeds {
    every job in result { has_each_key_once(job.settings) }
  }

  // A good matrix is never refused.
  claim if fails Problem(problem) {
    Project.open failed _ or imports.load failed _ or any imports.load(_, name) returned files {
      name == top_file
        and (names_bad_variant(problem, files) or any variants.lay_out(_) returned layout {
          is_layout_of(layout, files) and excludes_unknown_axis(layout)
        })
    }
  }

  claim every variants.lay_out(_) returned layout {
    if excludes_unknown_axis(layout) { fails }
  }

  // A refusal of the folder, of a file or a cycle, or of a variant reaches the caller as it is.
  claim if Project.open failed _ { fails Problem(problem) and Project.open failed problem }
  claim if imports.load failed _ { fails Problem(problem) and imports.load failed problem }
  claim if variants.lay_out failed _ { fails Problem(problem) and variants.lay_out failed problem }

  // The folder is the caller's own choice. Names from the files never become a path this way.
  project = Project.open(project_folder, top_file, name => system.any_path(name))
  expansion.jobs_of(merging.merge(variants.lay_out(imports.load(project, top_file))))
}
