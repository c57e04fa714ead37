//! The editors' side of the library: turns its decisions into chat messages.
use std::error::Error;
use std::time::SystemTime;
use stet_fresheyes::{stet, Advice, EarmarkState, Hunt, Outcome, Problem, TestId, Verdict};

/// Has `cargo test` run the programs in README.md.
#[cfg(doctest)]
#[doc = include_str!("../../../README.md")]
struct Readme;

pub type Result<T> = std::result::Result<T, Box<dyn Error>>;

/// Looks after the running tests and starts new ones. A service would call this every minute,
/// store `hunt.save()`, and only then post the messages.
pub fn tick(hunt: &mut Hunt, now: SystemTime) -> Result<Vec<String>> {
    let mut messages = Vec::new();
    for running in hunt.running_tests(now)? {
        let test = &running.group.test;
        let outcome = match running.advice {
            Advice::CarryOn => continue,
            Advice::GiveHint => {
                hunt.report_hint(test, now)?;
                messages.push(format!(
                    "{}: the group is stuck, and gets a hint",
                    test.puzzle
                ));
                continue;
            }
            Advice::GiveUp => Outcome::GaveUp,
            Advice::CallOff => Outcome::CalledOff,
        };
        match finish(hunt, test, outcome, now) {
            // The clock has been set back. The advice stands, so a later tick will end this test.
            Err(stet::Error::Failed(Problem::EndsBeforeStart(_))) => {}
            message => messages.push(message?),
        }
    }

    while let Some(group) = hunt.form_group(now)? {
        let (puzzle, version) = (group.test.puzzle, group.version);
        let members = group.members.join(" and ");
        messages.push(format!(
            "{puzzle}: {members}, please test version {version}"
        ));
    }
    Ok(messages)
}

/// Lets someone step in for a member, and returns the message that says so, or says why not. A
/// service would store `hunt.save()` before it shows the newcomer the puzzle.
pub fn swap(
    hunt: &mut Hunt,
    test: &TestId,
    leaver: &str,
    newcomer: &str,
    now: SystemTime,
) -> Result<String> {
    let puzzle = &test.puzzle;
    match hunt.swap(test, leaver, newcomer, now) {
        Ok(group) => Ok(format!(
            "{puzzle}: {newcomer} steps in for {leaver}, so the group is {}",
            group.members.join(" and ")
        )),
        Err(stet::Error::Failed(problem)) => Ok(format!("{puzzle}: no swap, since {problem}")),
        Err(error) => Err(error.into()),
    }
}

/// Keeps someone for a puzzle, and returns the message that says so, or says why not.
pub fn earmark(hunt: &mut Hunt, person: &str, puzzle: &str) -> Result<String> {
    match hunt.earmark(person, puzzle) {
        Ok(()) => roster(hunt, puzzle),
        Err(stet::Error::Failed(problem)) => Ok(format!("{puzzle}: no earmark, since {problem}")),
        Err(error) => Err(error.into()),
    }
}

/// Returns a message that lists a puzzle's earmarks.
pub fn roster(hunt: &Hunt, puzzle: &str) -> Result<String> {
    let mut people = Vec::new();
    for earmark in hunt.list_earmarks(puzzle)? {
        let note = match earmark.state {
            EarmarkState::Spent => " (spent)",
            EarmarkState::Resting => " (resting)",
            EarmarkState::Waiting => " (waiting)",
            EarmarkState::Active => "",
        };
        people.push(earmark.person + note);
    }
    if people.is_empty() {
        return Ok(format!("{puzzle}: no earmarks"));
    }
    Ok(format!("{puzzle}: earmarked are {}", people.join(", ")))
}

/// Reports how a test ended and when, and returns the message that announces it. A solve or a
/// mistake can still be reported if `tick` has ended the test since.
pub fn finish(
    hunt: &mut Hunt,
    test: &TestId,
    outcome: Outcome,
    at: SystemTime,
) -> std::result::Result<String, stet::Error<Problem>> {
    let what_happened = match outcome {
        Outcome::Solved => "solved",
        Outcome::GaveUp => "the group gave up",
        Outcome::Broken => "the group found a mistake",
        Outcome::CalledOff => "the test is called off",
    };
    let what_next = match hunt.report_result(test, outcome, at)? {
        Verdict::NeedsDraft => "needs a draft",
        Verdict::NeedsTest => "needs another test",
        Verdict::BeingTested => "is with another group",
        Verdict::NeedsRevision => "needs a revision",
        Verdict::Passed => "has passed",
        Verdict::Withdrawn => "has been withdrawn",
    };
    Ok(format!(
        "{}: {what_happened}, and it {what_next}",
        test.puzzle
    ))
}
