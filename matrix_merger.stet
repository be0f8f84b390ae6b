// Expands a job matrix from a file and the fragments that it imports.

import file_details
import grants
import system
import ./src/expansion
import ./src/imports
import ./src/job { Job }
import ./src/merging
import ./src/problem { Problem }
import ./src/project { Project }

// Lists the jobs of the matrix in `top_file`, whose name is relative to `project_folder`. No file
// outside that folder is read. Combinations come first, with the last axis varying fastest, and
// then the includes that became jobs of their own.
export fn expand(project_folder: Str, top_file: Str) waits -> List<Job> fails Problem {
  // Contents come only through the grant. The other function only looks up names in the folder.
  claim never uses files except [grants.Readable.read, file_details.resolve_inside_text]

  // The folder is the caller's own choice. Names from the files never become a path this way.
  project = Project.new(system.any_path(project_folder))
  expansion.jobs_of(merging.merge(imports.load(project, top_file)))
}
