# Matrix Include Merger
A library for a job runner written in Rust. Given a project folder and a top-level file, it follows the file's imports and variants, expands the job matrix, and says of each job which axis values, includes and defaults produced it.

## Try it
Build the crate, and run the small caller in hosts/rust on the example project:

    stet release matrix_merger.stet --lib rust -o dist/rust
    cargo run --quiet --manifest-path hosts/rust/Cargo.toml -- examples/project matrix.json

It lists four jobs. These are the last two:

    os=windows compiler=clang shell=powershell
      a combination of the axes
      os=windows from an axis in ci/systems.json
      compiler=clang from an axis in ci/compilers.json
      shell=powershell from include[0] in ci/systems.json
    os=freebsd compiler=clang
      a job of its own, since its include fits no combination
      os=freebsd from include[1] in matrix.json
      compiler=clang from include[1] in matrix.json

## Matrix files
A file is JSON, and may have comments. Each of its six parts is optional. Four are shown here, and `variants` and `defaults` are described below.

```jsonc
{
  "import": ["ci/systems.json"],  // Relative to this file.
  "axes": {"compiler": ["gcc", "clang"]},
  "exclude": [{"os": "windows", "compiler": "gcc"}],
  "include": [{"os": "linux", "sanitizer": "address"}, {"os": "freebsd", "compiler": "clang"}]
}
```

1. The files are merged, each once, and each after those that it imports. An axis that's in several files has the values of them all.
2. An exclusion removes the combinations that have all of its values.
3. An include *fits* a combination if it would change none of its axis values. It adds its other keys to each one that it fits, and a later include overrides an earlier one's. If it fits none, it's a job of its own.

## Variants
Imports cross every fragment's axes with every other's. To expand fragments side by side instead, list them as `variants`, relative to the file as imports are. examples/systems has one for each system:

```jsonc
{
  "variants": ["ci/linux.json", "ci/mac.json", "ci/win.json"],
  "axes": {"build": ["debug", "release"]},
  "include": [{"timeout": 30}]
}
```

Run the caller on `examples/systems matrix.json`, and it lists nine jobs. The last begins:

    build=release os=windows toolset=v143 timeout=60 shell=pwsh
      a combination of the axes, in variant ci/win.json

1. The top-level file and all that it imports are *shared*. A variant's *own files* are the listed file and all that it imports, less the shared ones. Each variant is a matrix of the shared files and then its own.
2. An exclusion or include applies to each variant that has its file. If one of its keys is an axis in any of those, it leaves alone the ones that lack that axis.
3. An include is a job of its own if it fits nothing in any of its variants. But if it's in an own file, and each of its variants has axes and has all its combinations excluded, it makes no job. So excluding `os: windows` *switches off* ci/win.json, with its includes.
4. A variant can't also be a shared file, and an own file can't list variants.

## Defaults
An include never reaches a job of its own. To give every job a value, write a default:

```jsonc
{
  "axes": {"os": ["linux", "windows"]},
  "include": [{"os": "windows", "timeout": 90}, {"os": "freebsd"}],
  "defaults": {"timeout": 30}
}
```

Windows keeps its 90, and the other two jobs get 30. The last is:

    os=freebsd timeout=30
      a job of its own, since its include fits no combination
      os=freebsd from include[1] in m.json
      timeout=30 from a default in m.json

1. A job gets each default whose key it lacks, after its other keys. If several files give one for a key, the last one merged sets its value.
2. Defaults are filled in last, so they play no part in excluding or fitting. A default doesn't make its key an axis, though it may name one.
3. A combination gets the defaults of its variant's files, and never another variant's. A job of its own gets those of the files that are in every variant that has its include, even one that's switched off. So put a default that every job needs in a shared file.

## Watch out
None of these is refused, or gives a warning.
- **A default can complete a job of its own into a combination that was excluded.** Exclude `os: linux, cc: gcc`, and a job of its own with `cc: gcc` still runs on Linux if `os: linux` is a default.
- **An exclusion sees only axis values, and never a value that an include adds.** If one variant has a `cc` axis and mac.json adds `cc: clang` by an include, a shared exclusion of `os: mac, cc: clang` removes nothing.
- **A default in any of a variant's own files beats the top-level file's.** That goes even for a base file that only the variant imports, since own files are merged after the shared ones.

## From Rust
Add `stet_matrix_merger = { path = "dist/rust" }` to your dependencies. The future runs on any executor, or on `stet::block_on`.

```rust
use stet_matrix_merger::{expand, stet};

async fn show_jobs() -> Result<(), Box<dyn std::error::Error>> {
    let limits = stet::Limits::new().memory(1 << 30);
    for job in limits.over(expand("examples/project", "matrix.json")).await? {
        println!("runs on {:?}\n{}", job.value("os")?, job.explain()?);
    }
    Ok(())
}
```

A job's `kind`, `variant`, `settings` and `includes` hold what `explain` prints. `variant` is `None` for a job of its own, and in a project without variants. `value` reads a default as it does any other value, and its setting's `source` is `Source::Default(file)`. A bad matrix is a `stet::Error::Failed(Problem)`, such as `Problem::ImportCycle(files)`, `Problem::SharedVariant { variant, listed_by }` or `Problem::NestedVariants(file)`.

**Set a memory limit, as above.** The library has no limit on jobs, and a few lines of axes can ask for more than the machine holds. 100,000 jobs of five axes take about half a second and 275 MB, or 4 seconds with 1,000 exclusions and 1,000 includes. The limit doesn't bound time, which grows with the combinations times the includes. Exclusions are looked up by their values, so they usually cost little: 180 options that exclude one another take a fifth of a second. Even a few jobs can reach the limit, if most combinations are only ruled out by two or more late axes together. List such axes first. Each variant goes through the shared entries and defaults again, and 10,000 variants of ten jobs each take about a second. So do 1,500 that each import the one before, though such a chain's time grows at least with the square of its length.

**The call blocks the thread that polls it,** both as it reads the files and as it lists the jobs. So a timeout around the future can't stop it. If that thread has other work, make the call on another, as with Tokio's `spawn_blocking` and `stet::block_on`.

**A call answers for one folder.** The project folder may be a link, or be below one, that a deployment switches during the call. The call keeps to the folder that it began in. If another folder is moved into that one's place instead, the call is refused as `Unreadable`, with the reason `Changed`, and you can try again. It's no snapshot, though. If files or links inside the folder are edited during a call, it may see some of the edits and not others. Nor does it notice a folder that's moved away and back.

## What's proved
These hold for any files, and for each call of `expand` that returns. They don't say how long a call takes, or that it fits in memory. A project without variants counts here as one variant, with no file.

Imports and variants:
- The shared files are just those that the top-level file leads to by imports. Each is merged once, after those that it imports.
- The variants are just the files that the shared ones list, each once. A variant's own files are just those that its file leads to by imports, less the shared ones. Each is merged once, after the shared files and those that it imports.
- Once the files are read, they're refused for a cycle exactly when they have one, through imports, variants or both. Each file that's named imports or lists the next, the last does so to the first, and none is named twice.
- A variant that's also shared, or an own file that lists variants, is never accepted. The files that such a refusal names really have that fault.

Merging:
- A variant has every axis value that its files list, and no other axis or value. A value that's listed again is credited to the first file that lists it.
- If the files can be read and parsed, and have none of the faults above, they're refused exactly when an exclusion names a key that's an axis in none of its variants.

Jobs:
- Every combination of every variant is a job in that variant, exactly once and with its axis values unchanged, unless an exclusion in the variant's files removes it. It names that variant's file, and the jobs come variant by variant.
- Before its defaults, such a job has the extra keys of just the includes that fit it, each with the last one's value. An include fits nothing in a variant that lacks one of its axes.
- Variants never mix. Each value in a combination is written in the shared files or in its variant's own.
- No include is lost. One that fits no remaining combination in any of its variants makes exactly one job of its own, with no variant. The exception is an include in an own file whose variants are all switched off, which makes none.
- Jobs of their own follow the combinations. The shared files' come first, in merge order, and each file's are in the order of its includes. There are no other jobs.
- No key is twice in a job, and `value` gives the job's value for a key, or none if it has no such key.
- Each value names a file that lists it, the include that set it or the file whose default it is. Each job lists just the includes that fitted or made it.

Defaults:
- A default never replaces a value that an axis or an include gave. A job's defaults come after its other keys.
- A job gets each default that applies to it and whose key it lacks, and no other. If several give one key, the last one merged sets its value.
- The defaults that apply to a combination are those of the shared files and its variant's own. For a job of its own, they're those of the files that are in every variant that has its include, in the first such variant's merge order.
- No job lacks a key that a shared file has a default for. A default in a variant's own file may not reach every job.
- Defaults never add or remove a job, or change which includes fit it. That they never reorder jobs is proved just for the order given under Jobs, and is otherwise only tested.

The compiler also checks that the library writes no file, and reads contents only through a grant.

## Where the proofs stop
They take two things as given, which are only tested:
- **Which file a name leads to, and what it holds.** To the proofs, a file is the path that was found for it. Tests check that the path is in the caller's folder, is relative to the file that names it, and is the same however the name is spelled. They generate imports and variants among eight files in four folders, with `.`, `..` and symbolic links.
- **What a file says,** and which files are malformed. Of parsing, it's only proved that each value, entry and default is marked with its own file, that each entry has its own index, and that no axis or entry is empty.

## What else is only tested
- The order of the variants, of the combinations in each, and of each job's keys, and which own file's includes come first among the jobs of their own. Generated projects, with and without variants, are compared with a plain model, order included. They're also compared with themselves without their defaults, which have to leave the jobs in the same order.
- That a file's imports are merged in the order that it lists them. That order decides whose include or default wins when two unrelated imports give the same key.
- Which problem is named when there are several.
- That combinations which one later axis rules out don't fill memory, wherever that axis is and whether or not it keeps some of its values. That shared entries aren't held once for each variant.
- That options which exclude one another, and defaults in a chain of variants, take little time.
- `explain`. Its text is read back and compared with generated jobs, and with values that look like lines of an explanation.
- The wording of refusals. Generated ones are checked to be one line that's safe to print, and their names are read back. Syntax errors and repeated keys are put in drawn places, and the refusal has to say just where.
- That no file outside the project folder is read. The grant enforces this at run time, on every read. Tests try `..`, absolute names and symbolic links, including one that's swapped in late. A hard link inside the folder counts as a file inside it.
- That a call's jobs all come from one folder. Tests switch its link, or replace it, at drawn points in a call, and switch a real link every millisecond.
- The Rust caller, on real files, with calls from several threads at once.
