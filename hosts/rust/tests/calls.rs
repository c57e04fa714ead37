//! Checks that values, refusals and bad arguments cross between Rust and the library.
mod common;

use common::{add_draft, hunt_under_way, hunt_with, minute};
use editors::Result;
use std::time::Duration;
use stet_fresheyes::{stet, Availability, Hunt, Outcome, Policy, Problem, Verdict};

/// A hunt with one draft, whose author is a volunteer, and enough others for two groups.
fn hunt_with_maze() -> Result<Hunt> {
    let mut hunt = hunt_with("zoë ann bo cy di ed flo")?;
    add_draft(&mut hunt, "maze", &["zoë".into()])?;
    Ok(hunt)
}

#[test]
fn two_separate_groups_pass_a_draft() -> Result<()> {
    let mut hunt = hunt_with_maze()?;
    let first = hunt.form_group(minute(0))?.ok_or("no group")?;
    assert_eq!(first.members, ["ann", "bo", "cy"]);
    let verdict = hunt.report_result(&first.test, Outcome::Solved, minute(30))?;
    assert_eq!(verdict, Verdict::NeedsTest);

    let second = hunt.form_group(minute(30))?.ok_or("no group")?;
    assert_eq!(second.members, ["di", "ed", "flo"]);
    let verdict = hunt.report_result(&second.test, Outcome::Solved, minute(60))?;
    assert_eq!(verdict, Verdict::Passed);
    Ok(())
}

#[test]
fn times_are_cut_to_whole_microseconds() -> Result<()> {
    let (mut hunt, first) = hunt_under_way(6)?;
    hunt.report_result(&first, Outcome::Solved, minute(10))?;
    let second = hunt.form_group(minute(10))?.ok_or("no group")?.test;
    let verdict = hunt.report_result(&second, Outcome::Solved, minute(20))?;
    assert_eq!(verdict, Verdict::Passed);

    for (nanoseconds, verdict) in [(1000, Verdict::Passed), (999, Verdict::NeedsTest)] {
        let at = minute(20) + Duration::from_nanos(nanoseconds);
        assert_eq!(hunt.report_hint(&second, at)?, verdict);
    }
    Ok(())
}

#[test]
fn a_refusal_arrives_as_a_problem_with_a_message() -> Result<()> {
    let Err(stet::Error::Failed(problem)) = hunt_with_maze()?.submit_draft("mace") else {
        panic!("an unknown puzzle got a draft");
    };
    assert_eq!(problem, Problem::UnknownPuzzle("mace".into()));
    assert_eq!(problem.to_string(), "there's no puzzle called mace");
    Ok(())
}

#[test]
fn a_policy_that_needs_no_solves_is_rejected_and_the_hunt_survives() -> Result<()> {
    let mut hunt = hunt_with_maze()?;
    let policy = Policy {
        required_solves: 0,
        ..Policy::with_defaults()
    };
    let result = hunt.set_policy("maze", &policy);
    assert!(matches!(result, Err(stet::Error::Call(_))));
    assert_eq!(hunt.verdict("maze")?, Verdict::NeedsTest);
    Ok(())
}

#[test]
fn threads_that_share_a_hunt_never_get_the_same_person() -> Result<()> {
    let mut hunt = hunt_with_maze()?;
    for name in ["riddle", "cipher", "acrostic"] {
        add_draft(&mut hunt, name, &["zoë".into()])?;
    }

    let hunt = std::sync::Mutex::new(hunt);
    let form_group = || hunt.lock().unwrap().form_group(minute(0)).unwrap();
    let mut people: Vec<String> = std::thread::scope(|scope| {
        let threads: Vec<_> = (0..8).map(|_| scope.spawn(form_group)).collect();
        let groups = threads.into_iter().filter_map(|t| t.join().unwrap());
        groups.flat_map(|group| group.members).collect()
    });
    people.sort();
    assert_eq!(people, ["ann", "bo", "cy", "di", "ed", "flo"]);
    Ok(())
}

#[test]
fn threads_that_share_a_hunt_never_swap_one_person_into_two_tests() -> Result<()> {
    let mut hunt = hunt_with_maze()?;
    add_draft(&mut hunt, "riddle", &["zoë".into()])?;
    hunt.set_availability("gus", &Availability::FreeUntil(minute(600)))?;
    while hunt.form_group(minute(0))?.is_some() {}
    let running = hunt.running_tests(minute(0))?;
    assert_eq!(running.len(), 2);

    let hunt = &std::sync::Mutex::new(hunt);
    std::thread::scope(|scope| {
        for group in running.iter().map(|it| &it.group) {
            for leaver in &group.members {
                let swap = move || {
                    hunt.lock()
                        .unwrap()
                        .swap(&group.test, leaver, "gus", minute(5))
                };
                scope.spawn(move || swap().is_ok());
            }
        }
    });
    let running = hunt.lock().unwrap().running_tests(minute(5))?;
    let people = Vec::from_iter(running.into_iter().flat_map(|it| it.group.members));
    assert_eq!(people.len(), 6);
    assert_eq!(people.iter().filter(|it| *it == "gus").count(), 1);
    Ok(())
}

#[test]
fn a_restart_forgets_nobody() -> Result<()> {
    let mut hunt = hunt_with_maze()?;
    let group = hunt.form_group(minute(0))?.ok_or("no group")?;

    let restored = Hunt::restore(&hunt.save()?)?;
    assert!(!restored.is_fresh("ann", "maze")? && restored.is_fresh("di", "maze")?);
    assert_eq!(restored.running_tests(minute(0))?[0].group, group);
    Ok(())
}
