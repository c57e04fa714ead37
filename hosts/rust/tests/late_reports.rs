//! Checks that a `tick` doesn't shut out what a group had already done.
mod common;

use common::{hunt_under_way, minute};
use editors::{finish, tick, Result};
use std::sync::Mutex;
use stet_fresheyes::{Outcome, Verdict};

#[test]
fn a_mistake_stands_whichever_thread_gets_there_first() -> Result<()> {
    for _ in 0..100 {
        let (hunt, test) = hunt_under_way(9)?;
        let hunt = Mutex::new(hunt);
        let lock = || hunt.lock().unwrap();
        std::thread::scope(|scope| {
            scope.spawn(|| lock().report_spoiler("v1", "maze", minute(11)).unwrap());
            scope.spawn(|| tick(&mut lock(), minute(12)).unwrap());
            scope.spawn(|| finish(&mut lock(), &test, Outcome::Broken, minute(10)).unwrap());
        });
        assert_eq!(lock().verdict("maze")?, Verdict::NeedsRevision);
    }
    Ok(())
}

#[test]
fn a_solve_counts_though_the_ticks_have_given_up_on_it() -> Result<()> {
    let (mut hunt, first) = hunt_under_way(9)?;
    for at in 0..=60 {
        tick(&mut hunt, minute(at))?;
    }
    let second = hunt.running_tests(minute(60))?.remove(0).group.test;
    finish(&mut hunt, &first, Outcome::Solved, minute(19))?;
    assert_eq!(
        finish(&mut hunt, &second, Outcome::Solved, minute(70))?,
        "maze: solved, and it has passed"
    );
    Ok(())
}

#[test]
fn groups_that_are_removed_get_no_draft_sent_back() -> Result<()> {
    let (mut hunt, _) = hunt_under_way(9)?;
    for at in [20, 40] {
        for person in &hunt.running_tests(minute(at))?[0].group.members {
            hunt.remove_volunteer(person)?;
        }
        assert_eq!(
            tick(&mut hunt, minute(at))?[0],
            "maze: the test is called off, and it needs another test"
        );
    }
    Ok(())
}
