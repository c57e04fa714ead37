# Fresh Eyes
Fresh Eyes is a library that assigns a puzzle hunt's volunteers to test its drafts. A volunteer can test a puzzle with fresh eyes only once, so a hunt soon runs out of people. The library keeps track of who knows too much, forms groups, says when to give a hint, calls for a revision or another test, and holds people back for the final puzzles. Your Rust service keeps the chat, the calendar and the clock, and reports what happens.

## Testing a puzzle
Build the crate, and add `stet_fresheyes = { path = "…/dist/rust" }` to your dependencies:

```sh
stet release fresheyes.stet --lib rust -o dist/rust
```

This program takes one draft through two tests to a pass:

```rust
use std::time::{Duration, SystemTime};
use stet_fresheyes::{Availability, Hunt, Outcome, Policy, Verdict};

fn main() -> Result<(), Box<dyn std::error::Error>> {
    let mut now = SystemTime::now();
    let mut hunt = Hunt::new()?;
    for person in ["ann", "bo", "cy", "di", "ed", "flo", "gus"] {
        hunt.set_availability(person, &Availability::FreeUntil(now + Duration::from_secs(7200)))?;
    }
    hunt.add_puzzle("maze", &["ann".into()], &Policy::with_defaults(), now)?; // Ann wrote it.
    hunt.submit_draft("maze")?;

    while let Some(group) = hunt.form_group(now)? {
        std::fs::write("hunt.new", hunt.save()?)?; // Save before anyone sees the puzzle.
        std::fs::rename("hunt.new", "hunt.saved")?;
        println!("{:?}", group.members); // ["bo", "cy", "di"], and then ["ed", "flo", "gus"]

        now += Duration::from_secs(900);
        hunt.report_result(&group.test, Outcome::Solved, now)?;
    }
    assert_eq!(hunt.verdict("maze")?, Verdict::Passed);
    Ok(())
}
```

A real service wakes every minute or so. It acts on the advice from `running_tests`, calls `form_group` until that returns `None`, stores a save, and only then tells people. The small caller in hosts/rust turns those decisions into chat, and `cargo run --manifest-path hosts/rust/Cargo.toml` shows it playing an evening.

| To | Call |
|-|-|
| Describe the puzzles | `add_puzzle`, `link` (one uses another's answer), `submit_draft`, `set_policy`, `withdraw` |
| Report on people | `set_availability`, `remove_volunteer`, `report_spoiler` |
| Run tests | `form_group`, `running_tests`, `report_progress`, `report_hint`, `report_result`, `swap` |
| Keep named people for a puzzle | `earmark`, `release_earmark`, `list_earmarks` |
| See where things stand | `verdict`, `reserves`, `is_fresh` |
| Survive a restart | `save`, `Hunt::restore` |

## How it decides
The numbers here are the defaults of each puzzle's `Policy`. [NOTES.md](NOTES.md) has the finer rules.

A *final* is any puzzle that uses the answers of others, which are its *feeders*. Seeing a puzzle gives away its answer, and every answer that it uses, through any chain of links. Two puzzles are *related* if they give away an answer in common, and whoever has seen one isn't *fresh* for the other. So a final and its feeder spoil each other, but two puzzles that only feed the same final don't.

A puzzle is tested by one group at a time, of 3 fresh people who are free for 60 minutes. A draft passes after 2 solves that came before any hint or spoiler. It needs a revision once a group finds a mistake, or after 2 *setbacks*. Giving up is a setback, and so is solving after a hint.

A group is stuck after 20 minutes without progress or a hint. It's then due a hint, or should give up if it has had 2. A test should be called off once a member is spoiled (unless a swap saves it), or its draft is replaced, withdrawn or found to have a mistake. So should a stuck group in which nobody is still a volunteer, though someone who's `Away` is still one.

**Date each report when it happened,** and not when you heard of it. A hint or a spoiler undoes a solve from that very time or later, however late it's reported, so a pass can be taken back. A solve or a mistake replaces a call-off or a giving up, if it's dated no later and not before the start. Every other second result is refused.

Until a final passes, the library holds back enough fresh volunteers for its remaining solves and 2 *spare groups*, with room for the related finals. A test that would take those people waits, and `reserves` shows which finals are short. Only another final may use a final's spare groups, and it still has to leave that final its *minimum*, which is a group for each solve that it lacks.

## Earmarks and swaps
A reserve is only a head count, so it can fill up with people who never come. To keep someone reliable for a puzzle, *earmark* them. When a member drops out of a running test, *swap* in someone else. This program does both:

```rust
use std::time::{Duration, SystemTime};
use stet_fresheyes::{Availability, EarmarkState, Hunt, Policy};

fn main() -> Result<(), Box<dyn std::error::Error>> {
    let now = SystemTime::now();
    let mut hunt = Hunt::new()?;
    for person in ["ann", "bo", "cy", "di", "ed"] {
        hunt.set_availability(person, &Availability::FreeUntil(now + Duration::from_secs(7200)))?;
    }
    let policy = Policy { group_size: 2, required_solves: 1, spare_groups: 0, ..Policy::with_defaults() };
    hunt.add_puzzle("maze", &[], &policy, now)?;
    hunt.add_puzzle("final", &[], &policy, now)?;
    hunt.link("final", "maze")?;
    hunt.submit_draft("maze")?;

    hunt.earmark("ann", "final")?;
    assert_eq!(hunt.list_earmarks("final")?[0].state, EarmarkState::Active);
    let group = hunt.form_group(now)?.ok_or("no group")?;
    assert_eq!(group.members, ["bo", "cy"]); // Ann is kept for the final.

    let group = hunt.swap(&group.test, "cy", "di", now)?; // Save before Di sees the puzzle.
    assert_eq!(group.members, ["bo", "di"]);
    Ok(())
}
```

An earmarked person goes first for their puzzle, and isn't put on any other that's related to it. The earmark lasts through revisions and restarts, until you release it or remove the volunteer. Its state is the first of these that fits:

| State | When |
|-|-|
| `Spent` | The person is no longer fresh for the puzzle. |
| `Resting` | The puzzle has passed or is withdrawn. The earmark wakes if that changes. |
| `Waiting` | The person has an older, active earmark for a related puzzle, as can happen after a late link. |
| `Active` | None of those fits. Only an active earmark has any effect. |

A swap's newcomer has to be fresh, free and not held back, like any other member. The leaver is no longer busy, so set them `Away` unless they want another puzzle. What they see after the time of the swap does the test no harm, even if you reported it first. It's too late to save a test that way once you've called it off, or a later test of the puzzle has started.

## Limits
- Times are cut to whole microseconds, so two different times can tie.
- A withdrawal, a new draft, a link and a wrong date can't be taken back. `submit_draft` isn't safe to retry, since each call starts a version with no solves.
- A mistake is refused if it's dated after a call-off, or if that group's solve was accepted first. The editors should then submit a revision themselves.
- The library can't tell a silent group from a stuck one, and will advise hints and then giving up, which is a setback. If a group never turns up, report `CalledOff` by hand.
- A final can still run out of people. Holding back protects it only from other puzzles' tests, and only while it's in `reserves`. Swaps in its own test, spoilers, earmarks or a pass that's taken back can all leave it short.
- Earmarking your regulars for a final slows its feeders, which are left to those who come less often. An earmark is accepted even if it leaves a final short, so look at `reserves` afterward.
- The library doesn't plan which finals share testers, so where puzzles feed several finals, it can ask for more people than a perfect plan would. All testing can then stop until you recruit, ask less of a final, or plan with earmarks. A 5 by 5 grid with a final for each row and column starts no test with 32 volunteers. With 6 people earmarked for every row and 6 others for every column, 18 pass every puzzle.
- The search can miss a group if a puzzle has three or more related finals that aren't all in one stack, where each uses the answer of the one below. Two stacks of two are enough. The test then waits, though this happens only if one of those finals has less than a whole group beyond its reserve.

A hunt of 1,000 volunteers and 481 puzzles schedules its 1,166 tests in under half a second, or in under a second with 2,940 earmarks. A call that finds everyone held back takes about 30 ms, and so does passing one place along 991 people.

## Older saves
A save from any earlier build opens, with no earmarks or swaps if that build had none, and its hints are judged by today's rule. Some builds didn't record who spoiled a test, so a test that they saved as spoiled stays so, whatever swaps it has. Those builds can't read a newer save that has any test in it, and a build from before earmarks can't read a newer save at all.

## What's proved
These hold for every hunt that began with this build's `Hunt::new`, through any calls and restarts. Here "earmarked" means by an active earmark, and a test is "running" until you report its result, whatever the dates say.

- Nobody is put in a group who has been recorded as seeing that puzzle or a related one. Authors, people who are reported as spoiled, members and newcomers are all recorded, each with their earliest time, and nobody else is. Whoever has been in a test, however briefly, is never fresh for that puzzle again, and no two groups on a puzzle have a member in common.
- A draft has passed only if its current version has no mistake, and the required number of solves that count. A solve counts exactly when, by its time, the group had had no hint, and nobody had known too much while a member. That holds however late a hint, a spoiler, a link or the solve is reported. The other verdicts, and which result stands, follow the rules above too.
- `running_tests` lists each running test once, with the advice that's described above. A puzzle never has two running tests that can still count.
- A group is formed only for a draft that needs a test, and has the size that was asked for. Its members are free for a session, in no other running test and not earmarked for another related puzzle.
- `form_group` never returns `None` while such a draft has a whole group of its own earmarked people like that. Nor does it while the draft has enough fresh people like that, and each related final could do without a whole group.
- A group or swap for a final leaves every other final its minimum, and room for the minimums of related finals besides the one being tested. One for any other puzzle leaves every final its whole need and room. A final that was already below that keeps all that it had.
- `reserves` lists just the finals that still need people, with the counts that NOTES.md describes. A final's solve never raises its own need, unless it's a hinted solve that replaces a call-off. The room that it leaves for others, which `needed` includes, can still grow.
- No group or swap spoils anyone for another puzzle that they're earmarked for, and that earmark stays active. Earmarks are accepted and refused as NOTES.md says, and are listed oldest first with the right states. Only `earmark`, `release_earmark` and `remove_volunteer` add or delete one.
- A swap is accepted exactly when none of the reasons in NOTES.md fits. It puts the newcomer in the leaver's place, records that they've seen the puzzle, stops counting what the leaver saw afterward, and changes nothing else. The test can then count, and the newcomer is in no other running test.
- A call that's refused changes nothing, and one that's accepted changes only what it's about. No call forgets a sighting, a link, a test, a swap, a hint, a solve or a mistake.
- `restore` accepts what the same build's `save` returned, and gives back the same hunt.

The proofs know only what your service reports, and can't make it store a save before it shows a group its puzzle. They're about calls that return, so they don't cover running out of memory.

## What's only tested
Most of these are tested against a plain model:

- Puzzles and people go in the order that NOTES.md gives.
- A group is found when a related final has less than a whole group beyond its reserve, within the limits above.
- A new group uses spare groups only when no other group is found, and they never make a final wait while no test is running.
- A final that's covered by its earmarks holds nobody back.
- A hunt with just enough people can finish, if no puzzle feeds two finals, every test is a clean solve and there are no swaps or earmarks.
- A refusal gives the right `Problem`.
- Straight after a swap, no other test is keeping the leaver busy.
- An earlier build's save is read, and a damaged save is refused.
- The Rust caller works, and the programs on this page run.

Two things are checked at run time. One is the numbers in a `Policy`. The other is a save: `restore` checks its checksum, and that testers and leavers have seen their puzzles, that groups share nobody, that only a puzzle's latest test can still count and that chains of links are complete. It doesn't judge the tests against the sightings again, so don't edit a save, or a spoiled solve may count.
