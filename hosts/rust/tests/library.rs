//! Calls the library as a runner does, on real files.

mod common;

use std::os::unix::fs::symlink;
use std::process::Command;
use std::thread;

use common::Project;
use stet_matrix_merger::{Kind, Place, Problem, Reference, Source, SystemFsError};

#[test]
fn jobs_arrive_with_their_sources() {
    let project = Project::new("sources");
    project.write("os.json", r#"{"axes": {"os": ["linux"]}}"#);
    project.write("ci.json", r#"{"import": ["os.json"], "include": [{"cc": 13}, {"os": "bsd"}]}"#);
    let place = |index| Place { file: "ci.json".into(), index };

    let jobs = project.expand("ci.json").unwrap();
    assert_eq!(jobs.len(), 2);
    assert_eq!(jobs[0].kind, Kind::Combination);
    assert_eq!(jobs[0].value("cc").unwrap().as_deref(), Some("13"));
    assert_eq!(jobs[0].settings[0].source, Source::Axis("os.json".into()));
    assert_eq!(jobs[0].settings[1].source, Source::Include(place(0)));
    assert_eq!(jobs[1].kind, Kind::Standalone);
    assert_eq!(jobs[1].includes, [place(1)]);
}

#[test]
fn a_combination_arrives_with_its_variant() {
    let project = Project::new("variants");
    project.write("mac.json", r#"{"axes": {"os": ["mac"]}, "include": [{"os": "bsd"}]}"#);
    project.write("ci.json", r#"{"variants": ["./mac.json"]}"#);
    let variants = |top_file| -> Vec<_> {
        project.expand(top_file).unwrap().into_iter().map(|job| job.variant).collect()
    };

    assert_eq!(variants("ci.json"), [Some("mac.json".into()), None]);
    assert_eq!(variants("mac.json"), [None, None]);
}

#[test]
fn a_default_arrives_as_a_value_that_names_its_file() {
    let project = Project::new("defaults");
    project.write("base.json", r#"{"defaults": {"timeout": 30}}"#);
    project.write("ci.json", r#"{"import": ["base.json"], "include": [{"os": "bsd"}]}"#);

    let jobs = project.expand("ci.json").unwrap();
    assert_eq!(jobs[0].value("timeout").unwrap().as_deref(), Some("30"));
    assert_eq!(jobs[0].settings[1].source, Source::Default("base.json".into()));
}

#[test]
fn each_misplaced_variant_has_a_problem_of_its_own() {
    let project = Project::new("misplaced");
    project.write("a.json", "{}");
    project.write("b.json", r#"{"import": ["a.json"], "variants": ["a.json"]}"#);
    project.write("c.json", r#"{"variants": ["b.json"]}"#);
    let shared = Problem::SharedVariant { variant: "a.json".into(), listed_by: "b.json".into() };
    assert_eq!(project.expand("b.json"), Err(shared));
    assert_eq!(project.expand("c.json"), Err(Problem::NestedVariants("b.json".into())));
}

#[test]
fn a_repeated_key_is_found_as_deep_as_a_file_may_nest() {
    let project = Project::new("deep-duplicate");
    project.write("ci.json", &format!(r#"{}{{"a": 1, "a": 2}}{}"#, "[".repeat(99), "]".repeat(99)));
    let reason = format!("has the duplicate key a in {}", "[0]".repeat(99));
    assert_eq!(
        project.expand("ci.json"),
        Err(Problem::Malformed { file: "ci.json".into(), reason })
    );
}

#[test]
fn a_cycle_arrives_as_its_files() {
    let project = Project::new("cycle");
    project.write("ci.json", r#"{"import": ["a.json"]}"#);
    project.write("a.json", r#"{"import": ["b.json"]}"#);
    project.write("b.json", r#"{"import": ["here/a.json"]}"#);
    symlink(".", project.0.join("here")).unwrap();
    let cycle = Problem::ImportCycle(vec!["a.json".into(), "b.json".into()]);
    assert_eq!(project.expand("ci.json"), Err(cycle));
}

#[test]
fn nothing_outside_the_folder_is_read() {
    let project = Project::new("outside");
    project.write("../secret.json", r#"{"include": [{"password": "hunter2"}]}"#);
    let absolute = format!("{}/../secret.json", project.folder());
    symlink("../secret.json", project.0.join("relative")).unwrap();
    symlink(&absolute, project.0.join("absolute")).unwrap();
    symlink("..", project.0.join("up")).unwrap();

    for name in ["../secret.json", &absolute, "relative", "absolute", "up/secret.json"] {
        let refusal =
            |imported_by| Problem::OutOfReach(Reference { name: name.into(), imported_by });
        for part in ["import", "variants"] {
            project.write("ci.json", &format!(r#"{{"{part}": [{name:?}]}}"#));
            assert_eq!(project.expand("ci.json"), Err(refusal(Some("ci.json".into()))));
        }
        assert_eq!(project.expand(name), Err(refusal(None)));
    }
}

#[test]
fn a_pipe_is_refused_and_not_waited_on() {
    let project = Project::new("pipe");
    assert!(Command::new("mkfifo").arg(project.0.join("pipe")).status().unwrap().success());
    let file = Reference { name: "pipe".into(), imported_by: None };
    let refusal = Problem::Unreadable { file, reason: SystemFsError::NotFile };
    assert_eq!(project.expand("pipe"), Err(refusal));
}

#[test]
fn calls_at_the_same_time_each_see_their_own_folder() {
    thread::scope(|scope| {
        for team in 0..8 {
            scope.spawn(move || {
                let project = Project::new(&format!("team-{team}"));
                project.write("ci.json", r#"{"import": ["team.json"]}"#);
                project.write("team.json", &format!(r#"{{"axes": {{"team": [{team}]}}}}"#));
                for _ in 0..100 {
                    let jobs = project.expand("ci.json").unwrap();
                    assert_eq!(jobs[0].value("team").unwrap(), Some(team.to_string()));
                }
            });
        }
    });
}
