# Fresh Eyes
A library that assigns a puzzle hunt's volunteers to draft puzzles, and keeps track of who knows too much. Your Rust service keeps the chat, the calendar and the clock. It reports what happens, and the library forms groups, says when to give a hint, calls for a revision or another test, and holds people back for the final puzzles.

## Using it
Build the crate, and add `stet_fresheyes = { path = "…/dist/rust" }` to your dependencies:

    stet release fresheyes.stet --lib rust -o dist/rust

```rust
use std::time::{Duration, SystemTime};
use stet_fresheyes::{Availability, Hunt, Outcome, Policy, Verdict};

fn main() -> Result<(), Box<dyn std::error::Error>> {
    let now = SystemTime::now();
    let mut hunt = Hunt::new()?;
    for person in ["ann", "bo", "cy", "di"] {
        hunt.set_availability(person, &Availability::FreeUntil(now + Duration::from_secs(7200)))?;
    }
    hunt.add_puzzle("maze", &["ann".into()], &Policy::with_defaults(), now)?; // Ann wrote it.
    hunt.submit_draft("maze")?;

    while let Some(group) = hunt.form_group(now)? {
        std::fs::write("hunt.new", hunt.save()?)?; // Save before anyone sees the puzzle.
        std::fs::rename("hunt.new", "hunt.saved")?;
        println!("{:?} test {}", group.members, group.test.puzzle); // ["bo", "cy", "di"] test maze

        let later = now + Duration::from_secs(900);
        assert_eq!(hunt.report_result(&group.test, Outcome::Solved, later)?, Verdict::NeedsTest);
    }
    Ok(())
}
```
hosts/rust is a small caller, which turns the library's decisions into chat. To watch it play an evening:

    cargo run --manifest-path hosts/rust/Cargo.toml

| To | Call |
|-|-|
| Describe the puzzles | `add_puzzle`, `link` (one uses another's answer), `submit_draft`, `set_policy`, `withdraw` |
| Report on people | `set_availability`, `remove_volunteer`, `report_spoiler` |
| Start tests | `form_group`, until it returns `None` |
| Look after tests | `running_tests` (carry on, give a hint, give up or call off), `report_progress`, `report_hint`, `report_result` |
| See where things stand | `verdict`, `reserves`, `is_fresh` |
| Survive a restart | `save`, `Hunt::restore` |

## How it decides
- **Fresh eyes.** Seeing a puzzle gives away its answer, and every answer that it uses, through any chain of links. Two puzzles are *related* if they give away an answer in common, and whoever has seen one isn't fresh for the other.
- **Passing.** A puzzle has one group at a time, of 3 people who are free for 60 minutes. A draft passes after 2 solves with no hint and no spoiler. It needs a revision after 2 setbacks (giving up, or solving with a hint), or once a group finds a mistake.
- **Hints.** A group is due a hint after 20 minutes without progress or a hint. If it's still stuck after 2 hints, it should give up.
- **Holding back.** A *final* is any puzzle that uses another's answer. Until it passes, it needs enough fresh volunteers for its remaining solves and 2 spare groups. It also leaves room for each related final that isn't under it. A test that would take any of those people waits, and `reserves` shows which finals are short.

Those numbers are the defaults of each puzzle's `Policy`. If one answer affects three or more finals that aren't stacked one on another, and they have almost nobody to spare, a test may wait although some group would have fitted.

## What's proved
- Nobody is put in a group who has been recorded as seeing that puzzle or a related one. Authors, spoilers and group members are all recorded.
- No call on a hunt forgets a sighting, a link, a test, a hint or a result.
- A draft has passed only if its current version has the required number of solves that had no hint, and that no reported spoiler undid. No two groups on a puzzle have a member in common.
- A group has the size that was asked for, and its members are free for a session and in no other running test.
- Forming a group leaves every other final at least the fresh volunteers that it needs, or all that it had if it was already short. Telling which puzzles are finals, working out how many each needs, and leaving room for related finals are only tested.
- A test that can still count is put up for a hint exactly when it's stuck and has hints left. Telling whether it can still count, and listing it in `running_tests`, are only tested.

The rest is only tested, mostly against a plain model: that a group is formed when one can be, who goes first, the call for a revision, what a late link undoes, and that a restored hunt is the one that was saved. A save's checksum and rules are checked each time it's restored.

The tests in hosts/rust include a hunt of 1,000 volunteers and 481 puzzles. Its 1,166 tests are scheduled in under half a second, and a call that finds everyone held back takes 50 ms.
