# Matrix Include Merger
A team often has to run the same build in many ways, such as on each operating system with each compiler. It describes those ways in a *job matrix*, which is a few lines of JSON that may be split over several files. This library turns the matrix into the full list of jobs, for a job runner that's written in Rust. It also says where each job's values came from, so that a developer can see why the job exists.

The runner gives the library a project folder and the name of a top-level file. No file outside that folder is read.

## Try it
The folder examples/project has these three files:

```jsonc
// matrix.json
{
  "import": ["ci/systems.json", "ci/compilers.json"],
  "include": [
    {"os": "linux", "compiler": "clang", "sanitizer": "address"},
    {"os": "freebsd", "compiler": "clang"}
  ]
}

// ci/systems.json
{
  "axes": {"os": ["linux", "windows"]},
  "include": [{"os": "windows", "shell": "powershell"}]
}

// ci/compilers.json
{
  "import": ["systems.json"],
  "axes": {"compiler": ["gcc", "clang"]},
  // Nobody ships this pair.
  "exclude": [{"os": "windows", "compiler": "gcc"}]
}
```

An *axis*, such as `os`, is something that the jobs vary in, and a *combination* has one value of each axis. An *exclusion* removes combinations. An *include* adds keys to some of them, or else adds a job.

You need `stet` and `cargo`. From the top of this repository, build the library as a crate, and run the small caller in hosts/rust:

    stet release matrix_merger.stet --lib rust -o dist/rust
    cargo run --quiet --manifest-path hosts/rust/Cargo.toml -- examples/project matrix.json

The two axes make four combinations. One is excluded, and the FreeBSD include adds a job, so the caller prints four jobs:

    os=linux compiler=gcc
      a combination of the axes
      os=linux from an axis in ci/systems.json
      compiler=gcc from an axis in ci/compilers.json
    os=linux compiler=clang sanitizer=address
      a combination of the axes
      os=linux from an axis in ci/systems.json
      compiler=clang from an axis in ci/compilers.json
      sanitizer=address from include[0] in matrix.json
    os=windows compiler=clang shell=powershell
      a combination of the axes
      os=windows from an axis in ci/systems.json
      compiler=clang from an axis in ci/compilers.json
      shell=powershell from include[0] in ci/systems.json
    os=freebsd compiler=clang
      a job of its own, since its include fits no combination
      os=freebsd from include[1] in matrix.json
      compiler=clang from include[1] in matrix.json

## Matrix files
A file is a JSON object, and may have comments. It has up to six parts, which are `import`, `axes`, `exclude`, `include`, `variants` and `defaults`. The last two have their own sections below. The others make jobs in three steps:

1. The files are merged, each once, and each after those that it imports. An import's name is relative to the file that has it, and a cycle of imports is refused. An axis that's in several files has the values of them all.
2. An exclusion removes the combinations that have all of its values.
3. An include *fits* a remaining combination if it would change none of its axis values. It adds its other keys to each one that it fits, and a later include overrides an earlier one's. If it fits none, it's *a job of its own*. So an include can bring back a value that was excluded.

## Variants
Imports put all the files' axes into one matrix, so every combination has every axis. That doesn't suit systems that have different axes, as when only Windows has toolsets. A *variant* is a file that's expanded beside the others instead, and its name is relative as an import's is. The folder examples/systems has a variant for each system:

```jsonc
// matrix.json
{
  "variants": ["ci/linux.json", "ci/mac.json", "ci/win.json"],
  "axes": {"build": ["debug", "release"]},
  "include": [{"timeout": 30}]
}

// ci/linux.json
{
  "import": ["unix.json"],
  "axes": {"os": ["linux"], "cc": ["gcc", "clang"]}
}

// ci/mac.json
{
  "import": ["unix.json"],
  "axes": {"os": ["mac"], "cc": ["clang"]}
}

// ci/unix.json
{
  "include": [{"shell": "bash"}]
}

// ci/win.json
{
  "axes": {"os": ["windows"], "toolset": ["v142", "v143"]},
  "exclude": [{"build": "debug", "toolset": "v142"}],
  "include": [{"shell": "pwsh", "timeout": 60}]
}
```

Run the caller on it:

    cargo run --quiet --manifest-path hosts/rust/Cargo.toml -- examples/systems matrix.json

That prints four jobs for Linux, two for the Mac and three for Windows. This is the last:

    build=release os=windows toolset=v143 timeout=60 shell=pwsh
      a combination of the axes, in variant ci/win.json
      build=release from an axis in matrix.json
      os=windows from an axis in ci/win.json
      toolset=v143 from an axis in ci/win.json
      timeout=60 from include[0] in ci/win.json
      shell=pwsh from include[0] in ci/win.json
      include[0] in matrix.json also fits, but none of the values is from it

Variants follow these rules:

1. The top-level file and all that it imports are *shared*. A variant's *own files* are the listed file and all that it imports, less the shared ones. Each variant is a matrix of the shared files and then its own.
2. An exclusion or include applies to each variant that has its file. If one of its keys is an axis in any of those, even one that's switched off, it leaves alone the ones that lack that axis.
3. An include is a job of its own if it fits nothing in any of its variants. But if it's in an own file, and each of its variants has axes and has all its combinations excluded, it makes no job. So excluding `os: windows` *switches off* ci/win.json, with its includes.
4. A variant can't also be a shared file, and an own file can't list variants.

## Defaults
An include never reaches a job of its own. To give every job a value, write a *default*, as examples/timeouts does:

```jsonc
// matrix.json
{
  "axes": {"os": ["linux", "windows"]},
  "include": [{"os": "windows", "timeout": 90}, {"os": "freebsd"}],
  "defaults": {"timeout": 30}
}
```

Run the caller on it:

    cargo run --quiet --manifest-path hosts/rust/Cargo.toml -- examples/timeouts matrix.json

Windows keeps its 90, and the other two jobs get 30. This is the last:

    os=freebsd timeout=30
      a job of its own, since its include fits no combination
      os=freebsd from include[1] in matrix.json
      timeout=30 from a default in matrix.json

Defaults follow these rules:

1. A job gets each default whose key it lacks, after its other keys. If several files give one for a key, the last one merged sets its value.
2. Defaults are filled in last, so they play no part in excluding or fitting. A default doesn't make its key an axis, though it may name one.
3. A combination gets the defaults of its variant's files, and never another variant's. A job of its own gets those of the files that are in every variant that has its include, even one that's switched off. So put a default that every job needs in a shared file.

## Watch out
None of these is refused, or gives a warning.
- **A default can complete a job of its own into a combination that was excluded.** Exclude `os: linux, cc: gcc`, and a job of its own with `cc: gcc` still runs on Linux if `os: linux` is a default.
- **An exclusion sees only axis values, and never a value that an include adds.** If one variant has a `cc` axis and mac.json adds `cc: clang` by an include, a shared exclusion of `os: mac, cc: clang` removes nothing.
- **A default in any of a variant's own files beats the top-level file's.** That goes even for a base file that only the variant imports, since own files are merged after the shared ones.

## From Rust
Add `stet_matrix_merger = { path = "dist/rust" }` to your dependencies. The future runs on any executor, or on `stet::block_on`.

```rust
use stet_matrix_merger::{expand, stet};

async fn show_jobs() -> Result<(), Box<dyn std::error::Error>> {
    let limits = stet::Limits::new().memory(1 << 30);
    for job in limits.over(expand("examples/project", "matrix.json")).await? {
        println!("runs on {:?}\n{}", job.value("os")?, job.explain()?);
    }
    Ok(())
}
```

A job's `kind`, `variant`, `settings` and `includes` hold what `explain` prints. `variant` is `None` for a job of its own, and in a project without variants. `value` reads a default as it does any other value, and its setting's `source` is `Source::Default(file)`. A bad matrix is a `stet::Error::Failed(Problem)`, such as `Problem::ImportCycle(files)`, `Problem::SharedVariant { variant, listed_by }` or `Problem::NestedVariants(file)`.

**The call blocks the thread that polls it,** both as it reads the files and as it lists the jobs. So a timeout around the future can't stop it. If that thread has other work, make the call on another, as with Tokio's `spawn_blocking` and `stet::block_on`.

**A call answers for one folder.** The project folder may be a link, or be below one, that a deployment switches during the call. The call keeps to the folder that it began in. If another folder is moved into that one's place instead, the call is refused as `Unreadable`, with the reason `Changed`, and you can try again. It's no snapshot, though. If files or links inside the folder are edited during a call, it may see some of the edits and not others. Nor does it notice a folder that's moved away and back.

## Memory and time
**Set a memory limit, as the Rust example does.** The library has no limit on jobs, and a few lines of axes can ask for more than the machine holds.

Even a few jobs can reach your limit, if most combinations are only ruled out by two or more late axes together. List such axes first.

The limit doesn't bound time, which grows with the combinations times the includes. Exclusions are looked up by their values, so they usually cost little. Each variant goes through the shared entries and defaults again. If each variant imports the one before, the time grows at least with the square of that chain's length.

| A project with | Takes about |
|-|-|
| 100,000 jobs of five axes | half a second, and 275 MB |
| the same, with 1,000 exclusions and 1,000 includes | 4 seconds |
| 180 options that exclude one another | a fifth of a second |
| 10,000 variants of ten jobs each | a second |
| 1,500 variants that each import the one before | a second |

## What's proved
Stet's prover checks the rules below. They hold for any files, and for each call of `expand` that returns. They don't say how long a call takes, or that it fits in memory. A project without variants counts here as one variant, with no file.

### Imports and variants
- The shared files are just those that the top-level file leads to by imports. Each is merged once, after those that it imports.
- The variants are just the files that the shared ones list, each once. A variant's own files are just those that its file leads to by imports, less the shared ones. Each is merged once, after the shared files and those that it imports.
- Once the files are read, they're refused for a cycle exactly when they have one, through imports, variants or both. Each file that's named imports or lists the next, the last does so to the first, and none is named twice.
- A variant that's also shared, or an own file that lists variants, is never accepted. The files that such a refusal names really have that fault.

### Merging
- A variant has every axis value that its files list, and no other axis or value. A value that's listed again is credited to the first file that lists it.
- If the files can be read and parsed, and have none of the faults above, they're refused exactly when an exclusion names a key that's an axis in none of its variants.

### Jobs
- Every combination of every variant is a job in that variant, exactly once and with its axis values unchanged, unless an exclusion in the variant's files removes it. It names that variant's file, and the jobs come variant by variant.
- Before its defaults, such a job has the extra keys of just the includes that fit it, each with the last one's value. An include fits nothing in a variant that lacks one of its axes.
- Variants never mix. Each value in a combination is written in the shared files or in its variant's own.
- No include is lost. One that fits no remaining combination in any of its variants makes exactly one job of its own, with no variant. The exception is an include in an own file whose variants are all switched off, which makes none.
- Jobs of their own follow the combinations. The shared files' come first, in merge order, and each file's are in the order of its includes. There are no other jobs.
- No key is twice in a job, and `value` gives the job's value for a key, or none if it has no such key.
- Each value names a file that lists it, the include that set it or the file whose default it is. Each job lists just the includes that fitted or made it.

### Filling in defaults
- A default never replaces a value that an axis or an include gave. A job's defaults come after its other keys.
- A job gets each default that applies to it and whose key it lacks, and no other. If several give one key, the last one merged sets its value.
- The defaults that apply to a combination are those of the shared files and its variant's own. For a job of its own, they're those of the files that are in every variant that has its include, in the first such variant's merge order.
- No job lacks a key that a shared file has a default for. A default in a variant's own file may not reach every job.
- Defaults never add or remove a job, or change which includes fit it. That they never reorder jobs is proved just for the order given under Jobs, and is otherwise only tested.

The compiler also checks that the library writes no file, and reads contents only through a *grant*, which is a handle that can't reach outside its folder.

## What's only tested
The proofs take two things as given, and only tests check them:
- **The proofs don't cover which file a name leads to, or what it holds.** To them, a file is the path that was found for it. Tests check that the path is in the caller's folder, is relative to the file that names it, and is the same however the name is spelled. They generate imports and variants among eight files in four folders, with `.`, `..` and symbolic links.
- **The proofs don't cover what a file says, or which files are malformed.** Of parsing, it's only proved that each value, entry and default is marked with its own file, that each entry has its own index, and that no axis or entry is empty.

Tests alone check these too:
- Variants, their combinations and each job's keys come in the right order, as do the jobs of their own from different own files. Generated projects, with and without variants, are compared with a plain model, order included. They're also compared with themselves without their defaults, which have to leave the jobs in the same order.
- A file's imports are merged in the order that it lists them. That order decides whose include or default wins when two unrelated imports give the same key.
- The right problem is named when there are several.
- Combinations that one later axis rules out don't fill memory, wherever that axis is and whether or not it keeps some of its values. Shared entries aren't held once for each variant.
- Options that exclude one another, and defaults in a chain of variants, take little time.
- `explain` says what its job holds. Its text is read back and compared with generated jobs, and with values that look like lines of an explanation.
- A refusal is one line that's safe to print, and its names can be read back. Syntax errors and repeated keys are put in generated places, and the refusal has to say just where.
- No file outside the project folder is read. The grant enforces this at run time, on every read. Tests try `..`, absolute names and symbolic links, including one that's swapped in late. A hard link inside the folder counts as a file inside it.
- A call's jobs all come from one folder. Tests switch its link, or replace it, at generated points in a call, and switch a real link every millisecond.
- The Rust caller works on real files, with calls from several threads at once.

## Changing it
Start at `expand` in matrix_merger.stet, whose last two lines call each stage in turn. What it promises of the jobs is in src/rules.stet, and NOTES.md has the finer rules. A new rule also goes into the slow model in tests/model.tests. These commands run the proofs and all of the tests:

    stet prove --thorough
    stet test --thorough --scripts
