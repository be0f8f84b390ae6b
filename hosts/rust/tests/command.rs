//! Runs the built caller on the example projects.

use std::process::{Command, Output};

fn list_jobs(example: &str, top_file: &str) -> Output {
    let project = format!("{}/../../examples/{example}", env!("CARGO_MANIFEST_DIR"));
    Command::new(env!("CARGO_BIN_EXE_list-jobs")).args([&project, top_file]).output().unwrap()
}

#[test]
fn the_example_lists_four_jobs() {
    let output = list_jobs("project", "matrix.json");
    assert!(output.status.success());
    assert_eq!(
        String::from_utf8(output.stdout).unwrap(),
        "\
os=linux compiler=gcc
  a combination of the axes
  os=linux from an axis in ci/systems.json
  compiler=gcc from an axis in ci/compilers.json
os=linux compiler=clang sanitizer=address
  a combination of the axes
  os=linux from an axis in ci/systems.json
  compiler=clang from an axis in ci/compilers.json
  sanitizer=address from include[0] in matrix.json
os=windows compiler=clang shell=powershell
  a combination of the axes
  os=windows from an axis in ci/systems.json
  compiler=clang from an axis in ci/compilers.json
  shell=powershell from include[0] in ci/systems.json
os=freebsd compiler=clang
  a job of its own, since its include fits no combination
  os=freebsd from include[1] in matrix.json
  compiler=clang from include[1] in matrix.json
"
    );
}

#[test]
fn the_second_example_has_a_variant_for_each_system() {
    let output = list_jobs("systems", "matrix.json");
    assert!(output.status.success());
    let text = String::from_utf8(output.stdout).unwrap();
    assert_eq!(
        text.lines().filter(|line| !line.starts_with(' ')).collect::<Vec<_>>(),
        [
            "build=debug os=linux cc=gcc timeout=30 shell=bash",
            "build=debug os=linux cc=clang timeout=30 shell=bash",
            "build=release os=linux cc=gcc timeout=30 shell=bash",
            "build=release os=linux cc=clang timeout=30 shell=bash",
            "build=debug os=mac cc=clang timeout=30 shell=bash",
            "build=release os=mac cc=clang timeout=30 shell=bash",
            "build=debug os=windows toolset=v143 timeout=60 shell=pwsh",
            "build=release os=windows toolset=v142 timeout=60 shell=pwsh",
            "build=release os=windows toolset=v143 timeout=60 shell=pwsh",
        ]
    );

    let prefix = "  a combination of the axes, in variant ";
    let variants: Vec<_> = text.lines().filter_map(|line| line.strip_prefix(prefix)).collect();
    let expected = [&["ci/linux.json"; 4][..], &["ci/mac.json"; 2], &["ci/win.json"; 3]];
    assert_eq!(variants, expected.concat());
}

#[test]
fn the_third_example_gives_every_job_a_timeout() {
    let output = list_jobs("timeouts", "matrix.json");
    assert!(output.status.success());
    let text = String::from_utf8(output.stdout).unwrap();
    assert_eq!(
        text.lines().filter(|line| !line.starts_with(' ')).collect::<Vec<_>>(),
        ["os=linux timeout=30", "os=windows timeout=90", "os=freebsd timeout=30"]
    );
}

#[test]
fn a_refusal_lists_nothing() {
    let output = list_jobs("project", "nothing.json");
    assert_eq!(output.status.code(), Some(1));
    assert!(output.stdout.is_empty());
    assert_eq!(output.stderr, b"list-jobs: can't read nothing.json: no such file or folder\n");
}
