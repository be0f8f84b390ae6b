//! Lists a matrix's jobs, and why each one exists, as a job runner would before it starts them.

use std::error::Error;
use std::io::{self, BufWriter, Write};
use std::process::ExitCode;

use stet_matrix_merger::{expand, stet};

/// A few lines of axes can multiply into billions of jobs. With a limit, that's an error and not
/// the end of the process.
const MEMORY_LIMIT_BYTES: u64 = 1 << 30;

async fn list_jobs(project_folder: &str, top_file: &str) -> Result<(), Box<dyn Error>> {
    let limits = stet::Limits::new().memory(MEMORY_LIMIT_BYTES);
    let jobs = limits.over(expand(project_folder, top_file)).await?;

    let mut out = BufWriter::new(io::stdout().lock());
    for job in &jobs {
        writeln!(out, "{}", job.explain()?)?;
    }
    Ok(out.flush()?)
}

fn main() -> ExitCode {
    let args: Vec<_> = std::env::args_os().skip(1).collect();
    let words: Vec<_> = args.iter().map(|arg| arg.to_str()).collect();
    let [Some(project_folder), Some(top_file)] = words[..] else {
        eprintln!("usage: list-jobs PROJECT_FOLDER TOP_FILE");
        return ExitCode::from(2);
    };

    match stet::block_on(list_jobs(project_folder, top_file)) {
        Ok(()) => ExitCode::SUCCESS,
        Err(error) => {
            eprintln!("list-jobs: {error}");
            ExitCode::FAILURE
        }
    }
}
