//! Sets up small hunts, for the tests beside this folder.
// Each file of tests is built by itself, and none uses all of these.
#![allow(dead_code)]
use editors::Result;
use std::time::{Duration, SystemTime};
use stet_fresheyes::{Availability, Hunt, Policy, TestId};

/// The time that's this many minutes into the test.
pub fn minute(minutes: u64) -> SystemTime {
    SystemTime::UNIX_EPOCH + Duration::from_secs(1_800_000_000 + 60 * minutes)
}

/// This many names, as in "v1 v2 v3".
pub fn numbered(people: usize) -> String {
    Vec::from_iter((1..=people).map(|person| format!("v{person}"))).join(" ")
}

/// A hunt with no puzzles, whose volunteers are free for ten hours.
pub fn hunt_with(people: &str) -> Result<Hunt> {
    let mut hunt = Hunt::new()?;
    for person in people.split(' ') {
        hunt.set_availability(person, &Availability::FreeUntil(minute(600)))?;
    }
    Ok(hunt)
}

/// Adds a puzzle that has the default policy and a draft.
pub fn add_draft(hunt: &mut Hunt, name: &str, authors: &[String]) -> Result<()> {
    hunt.add_puzzle(name, authors, &Policy::with_defaults(), minute(0))?;
    hunt.submit_draft(name)?;
    Ok(())
}

/// A hunt in which v1, v2 and v3 began testing the maze at minute 0, and that test.
pub fn hunt_under_way(people: usize) -> Result<(Hunt, TestId)> {
    let mut hunt = hunt_with(&numbered(people))?;
    add_draft(&mut hunt, "maze", &[])?;
    let group = hunt.form_group(minute(0))?.ok_or("no group")?;
    Ok((hunt, group.test))
}
