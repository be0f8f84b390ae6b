//! Runs the built caller on the example project.

use std::process::{Command, Output};

fn list_jobs(top_file: &str) -> Output {
    let project = concat!(env!("CARGO_MANIFEST_DIR"), "/../../examples/project");
    Command::new(env!("CARGO_BIN_EXE_list-jobs")).args([project, top_file]).output().unwrap()
}

#[test]
fn the_example_lists_four_jobs() {
    let output = list_jobs("matrix.json");
    assert!(output.status.success());
    assert_eq!(
        String::from_utf8(output.stdout).unwrap(),
        "\
os=linux compiler=gcc
  a combination of the axes
  os=linux from an axis in ci/systems.json
  compiler=gcc from an axis in ci/compilers.json
os=linux compiler=clang sanitizer=address
  a combination of the axes
  os=linux from an axis in ci/systems.json
  compiler=clang from an axis in ci/compilers.json
  sanitizer=address from include[0] in matrix.json
os=windows compiler=clang shell=powershell
  a combination of the axes
  os=windows from an axis in ci/systems.json
  compiler=clang from an axis in ci/compilers.json
  shell=powershell from include[0] in ci/systems.json
os=freebsd compiler=clang
  a job of its own, since its include fits no combination
  os=freebsd from include[1] in matrix.json
  compiler=clang from include[1] in matrix.json
"
    );
}

#[test]
fn a_refusal_lists_nothing() {
    let output = list_jobs("nothing.json");
    assert_eq!(output.status.code(), Some(1));
    assert!(output.stdout.is_empty());
    assert_eq!(output.stderr, b"list-jobs: can't read nothing.json: no such file or folder\n");
}
