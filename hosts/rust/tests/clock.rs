//! Checks that `tick` keeps working when the service's clock is set back.
mod common;

use common::{hunt_with, minute, numbered};
use editors::{tick, Result};
use stet_fresheyes::{Hunt, Policy};

const PUZZLES: [&str; 3] = ["maze", "riddle", "cipher"];

fn hunt_without_drafts() -> Result<Hunt> {
    let mut hunt = hunt_with(&numbered(60))?;
    for puzzle in PUZZLES {
        hunt.add_puzzle(puzzle, &[], &Policy::with_defaults(), minute(0))?;
    }
    Ok(hunt)
}

#[test]
fn a_test_that_started_in_the_future_holds_up_no_other() -> Result<()> {
    let mut hunt = hunt_without_drafts()?;
    for (puzzle, at) in [("maze", 0), ("riddle", 60)] {
        hunt.submit_draft(puzzle)?;
        hunt.form_group(minute(at))?.ok_or("no group")?;
    }
    hunt.withdraw("riddle")?;

    assert_eq!(
        tick(&mut hunt, minute(50))?,
        ["maze: the group is stuck, and gets a hint"]
    );
    assert_eq!(
        tick(&mut hunt, minute(60))?,
        ["riddle: the test is called off, and it has been withdrawn"]
    );
    Ok(())
}

#[test]
fn a_tick_changes_the_hunt_only_when_it_tells_the_chat() -> Result<()> {
    for mut seed in 0..100u64 {
        let mut below = |limit: u64| {
            seed = seed.wrapping_mul(6364136223846793005).wrapping_add(1);
            (seed >> 33) % limit
        };

        let mut hunt = hunt_without_drafts()?;
        for _ in 0..30 {
            let (puzzle, now) = (PUZZLES[below(3) as usize], minute(below(200)));
            match below(4) {
                0 => _ = hunt.submit_draft(puzzle)?,
                1 => hunt.withdraw(puzzle)?,
                2 => hunt.report_spoiler(&format!("v{}", 1 + below(60)), puzzle, now)?,
                _ => {}
            }

            let before = hunt.save()?;
            let messages = tick(&mut hunt, now)?;
            assert_eq!(hunt.save()? == before, messages.is_empty());
        }
    }
    Ok(())
}
