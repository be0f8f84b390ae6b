# Matrix Include Merger
A library for a job runner written in Rust. Given a project folder and a top-level file, it follows the file's imports, expands the job matrix, and says of each job which axis values and includes produced it.

## Try it
Build the crate, and run the small caller in hosts/rust on the example project:

    stet release matrix_merger.stet --lib rust -o dist/rust
    cargo run --quiet --manifest-path hosts/rust/Cargo.toml -- examples/project matrix.json

It lists four jobs. These are the last two:

    os=windows compiler=clang shell=powershell
      a combination of the axes
      os=windows from an axis in ci/systems.json
      compiler=clang from an axis in ci/compilers.json
      shell=powershell from include[0] in ci/systems.json
    os=freebsd compiler=clang
      a job of its own, since its include fits no combination
      os=freebsd from include[1] in matrix.json
      compiler=clang from include[1] in matrix.json

## Matrix files
A file is JSON, and may have comments. Each of its four parts is optional.

```jsonc
{
  "import": ["ci/systems.json"],  // Relative to this file.
  "axes": {"compiler": ["gcc", "clang"]},
  "exclude": [{"os": "windows", "compiler": "gcc"}],
  "include": [{"os": "linux", "sanitizer": "address"}, {"os": "freebsd", "compiler": "clang"}]
}
```

1. The files are merged, each once, and each after those that it imports. An axis that's in several files has the values of them all.
2. An exclusion removes the combinations that have all of its values.
3. An include *fits* a combination if it would change none of its axis values. It adds its other keys to each one that it fits, and a later include overrides an earlier one's. If it fits none, it's a job of its own.

## From Rust
Add `stet_matrix_merger = { path = "dist/rust" }` to your dependencies. The future runs on any executor, or on `stet::block_on`.

```rust
use stet_matrix_merger::{expand, stet};

async fn show_jobs() -> Result<(), Box<dyn std::error::Error>> {
    let limits = stet::Limits::new().memory(1 << 30);
    for job in limits.over(expand("examples/project", "matrix.json")).await? {
        println!("runs on {:?}\n{}", job.value("os")?, job.explain()?);
    }
    Ok(())
}
```

A job's `kind`, `settings` and `includes` hold what `explain` prints. A bad matrix is a `stet::Error::Failed(Problem)`, such as `Problem::ImportCycle(files)`.

**Set a memory limit, as above.** The library has no limit on jobs, and a few lines of axes can ask for more than the machine holds. 100,000 jobs of five axes take about half a second and 275 MB, or 6 seconds with 1,000 exclusions and 1,000 includes. That work runs on the thread that polls the future.

## What's proved
These are proved of merging the parsed files and of expanding the result, for any matrix that's accepted:
- Merging keeps every axis value, exclusion and include, and makes up no axis, value or entry.
- Every combination that isn't excluded is a job, exactly once, with its axis values unchanged.
- Such a job has the extra keys of just the includes that fit it, each with the last one's value.
- An include is a job of its own exactly when it fits no remaining combination, and there are no other jobs. So no include is lost.
- Each value names a file that lists it or the include that set it, and each job lists just the includes that fitted or made it.

The compiler also checks that the library writes no file, and reads contents only through a grant.

## What's only tested
- Parsing, following imports, naming a cycle, which matrices are refused, `value`, `explain`, and how `expand` joins the steps.
- The order of the jobs, that no key is twice in a job, and that an include makes no more than one job. Generated matrices and imports are compared with plain models.
- That no file outside the project folder is read. The grant enforces this at run time, on every read. Tests try `..`, absolute names and symbolic links, including one that's swapped in late. A hard link inside the folder counts as a file inside it.
- The Rust caller, on real files, with calls from several threads at once.
