//! Matrices far larger than a team would write.

mod common;

use std::time::{Duration, Instant};

use common::Project;
use stet_matrix_merger::{expand, stet, Job, Problem};

/// Calls the library with a limit on its memory.
fn expand_within(
    bytes: u64,
    project: &Project,
    top_file: &str,
) -> Result<Vec<Job>, stet::Error<Problem>> {
    stet::block_on(stet::Limits::new().memory(bytes).over(expand(project.folder(), top_file)))
}

/// A file with this many axes, of ten values each, and then `rest`.
fn with_axes(count: usize, rest: &str) -> String {
    let axes: Vec<_> = (0..count).map(|n| format!(r#""a{n}": [0,1,2,3,4,5,6,7,8,9]"#)).collect();
    format!(r#"{{"axes": {{{}}}, {rest}}}"#, axes.join(","))
}

#[test]
fn a_hundred_thousand_combinations() {
    let project = Project::new("many-jobs");
    let entries = r#""exclude": [{"a0": 0, "a4": 0}], "include": [{"a0": 1, "x": 1}, {"a0": 10}]"#;
    project.write("ci.json", &with_axes(5, entries));
    let jobs = project.expand("ci.json").unwrap();
    assert_eq!(jobs.len(), 100_000 - 1_000 + 1);
    assert_eq!(jobs.iter().filter(|job| job.value("x").unwrap().is_some()).count(), 10_000);
}

#[test]
fn a_chain_of_ten_thousand_imports_and_then_a_cycle_of_them() {
    let project = Project::new("long-chain");
    let count = 10_000;

    // Each file is imported twice, which would take 2^10,000 reads if each import were followed.
    for n in 1..count {
        let next = n + 1;
        let contents = format!(r#"{{"import": ["{next}", "./{next}"], "axes": {{"n": [{n}]}}}}"#);
        project.write(&n.to_string(), &contents);
    }
    project.write(&count.to_string(), r#"{"axes": {"n": ["last"]}}"#);
    assert_eq!(project.expand("1").unwrap().len(), count);

    project.write(&count.to_string(), r#"{"import": ["1"]}"#);
    let cycle = Problem::ImportCycle((1..=count).map(|n| n.to_string()).collect());
    assert_eq!(project.expand("1"), Err(cycle));
}

#[test]
fn a_matrix_too_large_for_memory_stops_at_the_callers_limit() {
    let project = Project::new("too-large");
    project.write("ci.json", &with_axes(30, ""));
    let answer = expand_within(64 << 20, &project, "ci.json");
    let Err(stet::Error::Call(stopped)) = answer else { panic!("it wasn't stopped") };
    assert_eq!(stopped.kind, stet::ErrorKind::TooLarge);

    project.write("ci.json", &with_axes(1, ""));
    assert_eq!(project.expand("ci.json").unwrap().len(), 10);
}

#[test]
fn options_that_a_later_axis_rules_out_are_never_multiplied() {
    let project = Project::new("late-axis");
    let components: Vec<_> = (0..8).map(|n| format!("c{n}")).collect();

    // Each component's file has three options, which are off in the other components' jobs.
    for own in &components {
        let (mut axes, mut exclusions) = (vec![], vec![]);
        for option in ["debug", "lto", "static"] {
            axes.push(format!(r#""{own}_{option}": ["off", "on"]"#));
            for other in components.iter().filter(|other| *other != own) {
                exclusions.push(format!(r#"{{"component": "{other}", "{own}_{option}": "on"}}"#));
            }
        }
        let (axes, exclusions) = (axes.join(","), exclusions.join(","));
        project.write(own, &format!(r#"{{"axes": {{{axes}}}, "exclude": [{exclusions}]}}"#));
    }

    // An importer is merged last, so its axis comes after all 24 options.
    let top = format!(r#"{{"import": {components:?}, "axes": {{"component": {components:?}}}}}"#);
    project.write("ci.json", &top);
    assert_eq!(expand_within(64 << 20, &project, "ci.json").unwrap().len(), 8 * 8);
}

#[test]
fn shared_entries_are_not_held_once_for_each_of_a_thousand_variants() {
    let project = Project::new("many-variants");
    let names: Vec<_> = (0..1000).map(|n| format!("v{n}")).collect();
    for name in &names {
        project.write(name, &format!(r#"{{"axes": {{"os": ["{name}"], "cc": ["old", "new"]}}}}"#));
    }

    let entries = |pair: &str| -> String {
        let all: Vec<_> =
            names.iter().map(|name| format!(r#"{{"os": "{name}", {pair}}}"#)).collect();
        all.join(",")
    };
    let (exclude, include) = (entries(r#""cc": "old""#), entries(r#""cache": "on""#));
    let top =
        format!(r#"{{"variants": {names:?}, "exclude": [{exclude}], "include": [{include}]}}"#);
    project.write("ci.json", &top);

    let jobs = expand_within(64 << 20, &project, "ci.json").unwrap();
    assert!(jobs.iter().all(|job| job.includes.len() == 1));
    assert_eq!(jobs.into_iter().map(|job| job.variant.unwrap()).collect::<Vec<_>>(), names);
}

#[test]
fn ten_thousand_files_that_each_have_a_default_and_a_job_of_its_own() {
    let project = Project::new("many-defaults");
    let names: Vec<_> = (0..10_000).map(|n| n.to_string()).collect();
    for n in &names {
        project.write(n, &format!(r#"{{"include": [{{"n": {n}}}], "defaults": {{"last": {n}}}}}"#));
    }

    project.write("ci.json", &format!(r#"{{"import": {names:?}}}"#));
    let jobs = project.expand("ci.json").unwrap();
    assert_eq!(jobs.len(), names.len());
    assert!(jobs.iter().all(|job| job.value("last").unwrap().as_deref() == Some("9999")));
}

/// Returns each job's line, from a call that has 1 GB and has to end within ten seconds.
fn lines_of(project: &Project) -> Vec<String> {
    let start = Instant::now();
    let jobs = expand_within(1 << 30, project, "m.json").unwrap();
    assert!(start.elapsed() < Duration::from_secs(10), "it took {:?}", start.elapsed());
    jobs.iter().map(|job| job.explain().unwrap().lines().next().unwrap().into()).collect()
}

/// Two million combinations, whose last axis is a thousand packages.
fn with_packages(test_name: &str, exclusions: Vec<String>) -> Project {
    let project = Project::new(test_name);
    let digits: Vec<_> = (0..10).collect();
    let packages: Vec<_> = (0..1000).map(|n| format!("p{n}")).collect();
    let first = format!(r#""a": {digits:?}, "b": {digits:?}, "c": {digits:?}"#);
    let axes = format!(r#"{{{first}, "build": ["b0", "b1"], "package": {packages:?}}}"#);
    let exclude = exclusions.join(",");
    project.write("m.json", &format!(r#"{{"axes": {axes}, "exclude": [{exclude}]}}"#));
    project
}

#[test]
fn two_of_a_thousand_packages_in_the_last_axis() {
    let exclusions = (2..1000).map(|n| format!(r#"{{"package": "p{n}"}}"#));
    let lines = lines_of(&with_packages("two-packages", exclusions.collect()));
    assert_eq!(lines.len(), 4000);
    assert_eq!(lines[0], "a=0 b=0 c=0 build=b0 package=p0");
    assert_eq!(lines[1], "a=0 b=0 c=0 build=b0 package=p1");
    assert_eq!(lines[2], "a=0 b=0 c=0 build=b1 package=p0");
    assert_eq!(lines[3999], "a=9 b=9 c=9 build=b1 package=p1");
}

#[test]
fn one_of_a_thousand_packages_for_each_build() {
    let exclusions = (0..2).flat_map(|build| {
        let others = (0..1000).filter(move |n| *n != build);
        others.map(move |n| format!(r#"{{"build": "b{build}", "package": "p{n}"}}"#))
    });
    let lines = lines_of(&with_packages("package-for-each-build", exclusions.collect()));
    assert_eq!(lines.len(), 2000);
    assert_eq!(lines[0], "a=0 b=0 c=0 build=b0 package=p0");
    assert_eq!(lines[1], "a=0 b=0 c=0 build=b1 package=p1");
    assert_eq!(lines[1999], "a=9 b=9 c=9 build=b1 package=p1");
}

#[test]
fn one_of_180_features_at_a_time() {
    let project = Project::new("one-feature");
    let axes: Vec<_> = (0..180).map(|n| format!(r#""f{n}": ["off", "on"]"#)).collect();
    let exclusions: Vec<_> = (0..180)
        .flat_map(|n| (0..n).map(move |other| format!(r#"{{"f{n}": "on", "f{other}": "on"}}"#)))
        .collect();
    let (axes, exclude) = (axes.join(","), exclusions.join(","));
    project.write("m.json", &format!(r#"{{"axes": {{{axes}}}, "exclude": [{exclude}]}}"#));

    // The first job has every feature off, since there's no f180.
    let line = |on| -> String {
        let pair = |n| format!("f{n}={}", if n == on { "on" } else { "off" });
        (0..180).map(pair).collect::<Vec<_>>().join(" ")
    };
    assert_eq!(lines_of(&project), (0..=180).rev().map(line).collect::<Vec<_>>());
}

#[test]
fn defaults_in_a_chain_of_1500_variants() {
    let project = Project::new("chain-of-variants");
    let names: Vec<_> = (0..1500).map(|n| format!("v{n}")).collect();
    for (n, name) in names.iter().enumerate() {
        let import = &names[n.saturating_sub(1)..n];
        let include = format!(r#""include": [{{"os": "bsd", "rel": {n}}}]"#);
        let defaults = format!(r#""defaults": {{"timeout": {n}}}"#);
        project.write(name, &format!(r#"{{"import": {import:?}, {include}, {defaults}}}"#));
    }

    project.write("m.json", &format!(r#"{{"variants": {names:?}, "axes": {{"os": ["linux"]}}}}"#));
    let combinations = (0..1500).map(|n| format!("os=linux timeout={n}"));
    let own = (0..1500).map(|n| format!("os=bsd rel={n} timeout={n}"));
    assert_eq!(lines_of(&project), combinations.chain(own).collect::<Vec<_>>());

    let jobs = project.expand("m.json").unwrap();
    assert_eq!(jobs.into_iter().filter_map(|job| job.variant).collect::<Vec<_>>(), names);
}
