//! Plays one evening of a small hunt, and prints the editors' chat.
use editors::{earmark, finish, roster, swap, tick, Result};
use std::time::{Duration, SystemTime};
use stet_fresheyes::{Availability, Hunt, Outcome, Policy, TestId};

const VOLUNTEERS: &str = "Ann Bo Cy Di Ed Flo Gus Hal Ivy Jo Kit Lu Max Ned Oz Pia";

/// Something that the service hears about.
enum Event {
    Draft(&'static str),
    Spoiler(&'static str, &'static str),
    Ended(&'static str, usize, Outcome),
    Earmark(&'static str, &'static str),
    Release(&'static str, &'static str),
    /// A puzzle, its test's number, the leaver and the newcomer.
    Swap(&'static str, usize, &'static str, &'static str),
}

/// What happens, by the minute of the evening.
const EVENING: &[(u64, Event)] = &[
    (0, Event::Draft("maze")),
    (0, Event::Draft("riddle")),
    (5, Event::Earmark("Cy", "final")),
    (5, Event::Earmark("Oz", "final")),
    (5, Event::Earmark("Pia", "final")),
    (5, Event::Earmark("Ned", "final")),
    (5, Event::Earmark("Oz", "maze")),
    (10, Event::Ended("riddle", 0, Outcome::Broken)),
    (15, Event::Draft("riddle")),
    (25, Event::Ended("maze", 0, Outcome::Solved)),
    (30, Event::Ended("riddle", 1, Outcome::Solved)),
    (35, Event::Spoiler("Di", "maze")),
    (40, Event::Swap("riddle", 2, "Cy", "Oz")),
    (40, Event::Swap("riddle", 2, "Cy", "Ivy")),
    (42, Event::Spoiler("Cy", "riddle")),
    (45, Event::Ended("riddle", 2, Outcome::Solved)),
    (50, Event::Ended("maze", 2, Outcome::Solved)),
    (60, Event::Ended("maze", 3, Outcome::Solved)),
    (70, Event::Draft("final")),
    (80, Event::Release("Pia", "final")),
    (85, Event::Ended("final", 0, Outcome::Solved)),
    (100, Event::Ended("final", 1, Outcome::Solved)),
];

fn plan_hunt(start: SystemTime) -> Result<Hunt> {
    let mut hunt = Hunt::new()?;
    let midnight = start + Duration::from_secs(5 * 3600);
    for person in VOLUNTEERS.split(' ') {
        hunt.set_availability(person, &Availability::FreeUntil(midnight))?;
    }

    let policy = Policy {
        group_size: 2,
        spare_groups: 1,
        ..Policy::with_defaults()
    };
    for (puzzle, author) in [("maze", "Ann"), ("riddle", "Bo"), ("final", "Ann")] {
        hunt.add_puzzle(puzzle, &[author.into()], &policy, start)?;
    }
    hunt.link("final", "maze")?;
    hunt.link("final", "riddle")?;
    Ok(hunt)
}

fn report(hunt: &mut Hunt, event: &Event, now: SystemTime) -> Result<String> {
    match *event {
        Event::Draft(puzzle) => {
            let version = hunt.submit_draft(puzzle)?;
            let mut message = format!("{puzzle}: version {version} is in");
            if let Some(reserve) = hunt.reserves()?.iter().find(|it| it.puzzle == puzzle) {
                message += &format!(", and {} people are still fresh for it", reserve.fresh);
            }
            Ok(message)
        }
        Event::Spoiler(person, puzzle) => {
            hunt.report_spoiler(person, puzzle, now)?;
            Ok(format!("{puzzle}: {person} saw the answer by accident"))
        }
        Event::Ended(puzzle, number, outcome) => {
            let puzzle = puzzle.into();
            Ok(finish(hunt, &TestId { puzzle, number }, outcome, now)?)
        }
        Event::Swap(puzzle, number, leaver, newcomer) => {
            let puzzle = puzzle.into();
            swap(hunt, &TestId { puzzle, number }, leaver, newcomer, now)
        }
        Event::Earmark(person, puzzle) => earmark(hunt, person, puzzle),
        Event::Release(person, puzzle) => {
            hunt.release_earmark(person, puzzle)?;
            Ok(format!(
                "{}, now that {person} is released",
                roster(hunt, puzzle)?
            ))
        }
    }
}

fn main() -> Result<()> {
    let start = SystemTime::now();
    let mut hunt = plan_hunt(start)?;
    for minute in 0..120 {
        let now = start + Duration::from_secs(60 * minute);
        let mut messages = Vec::new();
        for (_, event) in EVENING.iter().filter(|(at, _)| *at == minute) {
            messages.push(report(&mut hunt, event, now)?);
        }
        messages.extend(tick(&mut hunt, now)?);
        for message in messages {
            println!("{}:{:02}  {message}", 19 + minute / 60, minute % 60);
        }
    }
    Ok(())
}
