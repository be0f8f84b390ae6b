//! Project folders on the real disk.

use std::fs;
use std::path::{Path, PathBuf};

use stet_matrix_merger::{expand, stet, Job, Problem};

/// A new, empty project folder, inside a folder that no other test uses.
pub struct Project(pub PathBuf);

impl Project {
    pub fn new(test_name: &str) -> Self {
        let parent = Path::new(env!("CARGO_TARGET_TMPDIR")).join(test_name);
        if parent.exists() {
            fs::remove_dir_all(&parent).unwrap();
        }
        let folder = parent.join("project");
        fs::create_dir_all(&folder).unwrap();
        Project(folder)
    }

    pub fn folder(&self) -> &str {
        self.0.to_str().unwrap()
    }

    pub fn write(&self, name: &str, contents: &str) {
        fs::write(self.0.join(name), contents).unwrap();
    }

    pub fn expand(&self, top_file: &str) -> Result<Vec<Job>, Problem> {
        stet::block_on(expand(self.folder(), top_file))
            .map_err(|error| error.failed_or_else(|stopped| panic!("{stopped}")))
    }
}
