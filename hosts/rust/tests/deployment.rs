//! Calls the library while a deployment switches the project folder's link.

#[allow(dead_code)]
mod common;

use std::fs;
use std::os::unix::fs::symlink;
use std::thread;
use std::time::Duration;

use common::Project;
use stet_matrix_merger::{expand, stet};

/// Each release gives just `os=linux`, and excludes a system that the other doesn't.
fn switch_during_calls(test_name: &str, subfolder: &str) {
    let site = Project::new(test_name);
    for (release, os) in [("r1", "win10"), ("r2", "win11")] {
        let folder = format!("{release}{subfolder}");
        fs::create_dir_all(site.0.join(&folder)).unwrap();
        let top = format!(r#"{{"import": ["os.json"], "exclude": [{{"os": "{os}"}}]}}"#);
        site.write(&format!("{folder}/m.json"), &top);
        let axes = format!(r#"{{"axes": {{"os": ["linux", "{os}"]}}}}"#);
        site.write(&format!("{folder}/os.json"), &axes);
    }
    symlink("r1", site.0.join("current")).unwrap();

    let folder = format!("{}/current{subfolder}", site.folder());
    let systems = || -> Option<Vec<_>> {
        let jobs = match stet::block_on(expand(&folder, "m.json")) {
            Err(stet::Error::Failed(_)) => return None,
            answer => answer.unwrap(),
        };
        Some(jobs.iter().map(|job| job.value("os").unwrap().unwrap()).collect())
    };

    thread::scope(|scope| {
        let deployment = scope.spawn(|| {
            for release in ["r2", "r1"].repeat(250) {
                symlink(release, site.0.join("next")).unwrap();
                fs::rename(site.0.join("next"), site.0.join("current")).unwrap();
                thread::sleep(Duration::from_millis(1));
            }
        });

        while !deployment.is_finished() {
            if let Some(systems) = systems() {
                assert_eq!(systems, ["linux"]);
            }
        }
    });

    // With the link left alone, no call is refused.
    for _ in 0..1000 {
        assert_eq!(systems().unwrap(), ["linux"]);
    }
}

#[test]
fn no_excluded_job_runs_while_the_folders_link_is_switched() {
    switch_during_calls("switched-folder", "");
}

#[test]
fn nor_does_one_when_the_link_is_an_earlier_part_of_the_name() {
    switch_during_calls("switched-parent", "/ci");
}
