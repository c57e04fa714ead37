# Fresh Eyes
A library that assigns a puzzle hunt's volunteers to draft puzzles, and keeps track of who knows too much. Your Rust service keeps the chat, the calendar and the clock. It reports what happens, and the library forms groups, says when to give a hint, calls for a revision or another test, and holds people back for the final puzzles.

## Using it
Build the crate, and add `stet_fresheyes = { path = "…/dist/rust" }` to your dependencies:

    stet release fresheyes.stet --lib rust -o dist/rust

```rust
use std::time::{Duration, SystemTime};
use stet_fresheyes::{Availability, Hunt, Outcome, Policy, Verdict};

fn main() -> Result<(), Box<dyn std::error::Error>> {
    let now = SystemTime::now();
    let mut hunt = Hunt::new()?;
    for person in ["ann", "bo", "cy", "di"] {
        hunt.set_availability(person, &Availability::FreeUntil(now + Duration::from_secs(7200)))?;
    }
    hunt.add_puzzle("maze", &["ann".into()], &Policy::with_defaults(), now)?; // Ann wrote it.
    hunt.submit_draft("maze")?;

    while let Some(group) = hunt.form_group(now)? {
        std::fs::write("hunt.new", hunt.save()?)?; // Save before anyone sees the puzzle.
        std::fs::rename("hunt.new", "hunt.saved")?;
        println!("{:?} test {}", group.members, group.test.puzzle); // ["bo", "cy", "di"] test maze

        let later = now + Duration::from_secs(900);
        assert_eq!(hunt.report_result(&group.test, Outcome::Solved, later)?, Verdict::NeedsTest);
    }
    Ok(())
}
```
hosts/rust is a small caller, which turns the library's decisions into chat. To watch it play an evening:

    cargo run --manifest-path hosts/rust/Cargo.toml

| To | Call |
|-|-|
| Describe the puzzles | `add_puzzle`, `link` (one uses another's answer), `submit_draft`, `set_policy`, `withdraw` |
| Report on people | `set_availability`, `remove_volunteer`, `report_spoiler` |
| Keep named people for a puzzle | `earmark`, `release_earmark`, `list_earmarks` |
| Start tests | `form_group`, until it returns `None` |
| Look after tests | `running_tests` (carry on, give a hint, give up or call off), `report_progress`, `report_hint`, `report_result` |
| Replace a member who drops out | `swap` |
| See where things stand | `verdict`, `reserves`, `is_fresh` |
| Survive a restart | `save`, `Hunt::restore` |

## How it decides
- **Fresh eyes.** Seeing a puzzle gives away its answer, and every answer that it uses, through any chain of links. Two puzzles are *related* if they give away an answer in common, and whoever has seen one isn't fresh for the other.
- **Passing.** A puzzle has one group at a time, of 3 people who are free for 60 minutes. A draft passes after 2 solves that came before any hint or spoiler. It needs a revision after 2 setbacks (giving up, or solving after a hint), or once a group finds a mistake.
- **Hints.** A group is due a hint after 20 minutes without progress or a hint. If it's still stuck after 2 hints, it should give up. A test can no longer count, and should be called off, once a member is spoiled (unless a swap saves it), or its draft is replaced, withdrawn or found to have a mistake.
- **Absent groups.** A stuck group should be called off too, if none of its present members is a volunteer. Someone who's `Away` is still one. It's only advice: until you report a result, the test can count and someone may step in. Otherwise **the library can't tell a silent group from a stuck one,** and will advise hints and then giving up, which is a setback. So if a group never turns up, report `CalledOff` by hand.
- **Late results.** If a test was called off or given up, a solve or a mistake replaces that result, so long as it's dated no later and not before the start. Every other second result is refused. So date a result when it happened, and not when you heard of it.
- **Late hints.** Date a hint when it was given, too. One that's dated after a solve neither undoes it nor makes it a setback. One from that very time or earlier does both, however late it's reported.
- **Holding back.** A *final* is any puzzle that uses another's answer. Until it passes, it needs enough fresh volunteers for its remaining solves and 2 spare groups. A group that's testing it stands for one of those solves, until it gets a hint. It also leaves room for each related final that isn't under it. A test that would take any of those people waits, except as below, and `reserves` shows which finals are short.
- **Spare groups.** Only another final may use a final's spare groups, and only if it finds no group without them, or for a swap. It still leaves every other final its *minimum*, with room for the minimums of the related finals. A minimum is a group for each clean solve that the final still lacks, even one that's being tried now, but never more than it needs. A puzzle that isn't a final never uses a spare group, and `reserves` always counts them.

Those numbers are the defaults of each puzzle's `Policy`. Holding back errs on the safe side in two ways:
- Where puzzles feed several finals, the library can still ask for more people than a perfect plan would, since it doesn't plan which finals share testers. All testing can then stop until you recruit, ask less of a final, or plan it yourself with earmarks. A 5 by 5 grid with a final for each row and column starts no test with 32 volunteers. With 6 people earmarked for every row and 6 others for every column, 18 pass every puzzle.
- If a puzzle is related to three or more finals that aren't stacked one on another, and they have almost nobody to spare, its test may wait although some group would have fitted.

## Earmarks
A reserve is only a head count, so it can fill up with people who never come. To keep someone reliable, earmark them for any puzzle, drafted or not:

```rust
hunt.earmark("bo", "final")?;
for earmark in hunt.list_earmarks("final")? {
    println!("{} is {:?}", earmark.person, earmark.state); // bo is Active
}
hunt.release_earmark("bo", "final")?;
```
**Earmarking your regulars slows the feeders.** Someone who's earmarked for a final can't test any of its feeders, which are left to those who come less often. An earmark is also accepted even if it leaves a final short, so look at `reserves` afterward.

An earmark is refused if the puzzle is unknown, or the person isn't a volunteer, isn't fresh for it, or has an active earmark for a related puzzle. Repeating one changes nothing. It lasts through revisions and restarts, until you release it or remove the volunteer. Its state is the first of these that fits now:

| State | When |
|-|-|
| `Spent` | The person is no longer fresh for the puzzle. |
| `Resting` | The puzzle has passed or is withdrawn. The earmark wakes if that changes. |
| `Waiting` | The person has an older, active earmark for a related puzzle, as can happen after a late link. |
| `Active` | Otherwise. Only these have any effect. |

- **Groups.** Someone who's earmarked for a puzzle isn't put on any other that's related to it, but still tests unrelated ones. A puzzle's own earmarked people come first, if they're free and not busy. Others fill the places that are left, within the reserves.
- **Reserves.** Someone who's earmarked for a puzzle counts as lost to every other related final, in `reserves` too, though `is_fresh` doesn't change. A final's own earmarked people count toward its need and its minimum, and other finals leave room only for the rest. If they cover its need, it leaves no room for others, and so holds nobody else back. The same goes for its minimum, when another final is looking for spare groups.

Older saves open with no earmarks. A build from before earmarks can't read a newer save, even one that has none.

## Swaps
When a member drops out of a running test, name them and then whoever steps in:

```rust
let group = hunt.swap(&group.test, "cy", "ed", now)?; // Save before Ed sees the puzzle.
println!("{:?}", group.members); // ["bo", "ed", "di"]
```
- **The newcomer** takes the leaver's place in the list, has seen the puzzle from that time, and is busy like any other member. They may leave in turn. What they knew doesn't harm a solve that's dated before they stepped in, though it does harm one from that very time.
- **The leaver** is no longer listed or busy, and needn't still be a volunteer. Their availability doesn't change, so `form_group` may pick them for another puzzle unless you set them `Away`. They're never fresh for this one again. What they see *after* the time of the swap does the test no harm, but a spoiler from that time or earlier still undoes it, however late it's reported.
- **The test** keeps its number, version and hints, and is judged like any other. A swap isn't progress, so it doesn't put off a hint.

The leaver's spoiler may be reported before the swap. If the test's only harm is what they saw after the time of the swap, the swap is accepted and the test counts again. It's too late for that once you've called the test off, or a later test of the puzzle has started.

A swap that's refused changes nothing, and gives the first of these that fits:

| `Problem` | When |
|-|-|
| `UnknownTest`, `AlreadyFinished`, `ShouldBeCalledOff` | The test is unknown, has a result, or can no longer count and isn't saved by this swap. |
| `SwapTooEarly` | The time is before the test's start or its last swap. |
| `NotAMember` | The leaver isn't a member now. |
| `NotAVolunteer`, `NotFresh`, `Busy`, `NotFree` | The newcomer isn't a volunteer, isn't fresh for the puzzle, is in a running test, or isn't free for a whole session from that time. |
| `EarmarkedElsewhere` | The newcomer has an active earmark for another puzzle that's related to this one. |
| `HeldBackFor` | That final can't spare the newcomer. As with a new group, a final's test has to leave each other final its minimum, and any other test has to leave the spare groups too. |

Older saves open with no swaps.

## Older saves
A save from any earlier build opens, and its hints are judged by today's rule. Earlier builds didn't record who spoiled a test, so one that such a save holds as spoiled stays so, whatever swaps it has. An earlier build can't read a newer save that has any test in it.

## What's proved
These hold for every hunt that began with this build's `Hunt::new`, through any calls and restarts. Here "earmarked" means by an active earmark, and a test is "running" until you report its result, whatever the dates say.

- **Fresh eyes.** Nobody is put in a group who has been recorded as seeing that puzzle or a related one. Authors, people who are reported as spoiled, group members and newcomers are all recorded, each with their earliest time, and nobody else is. Whoever has been in a test, however briefly, is never fresh for that puzzle again.
- **Passing.** A draft has passed only if its current version has the required number of solves that count, and no mistake. A solve counts exactly when, by its time, the group had had no hint, and nobody had known too much while a member. That holds however late a hint, a spoiler, a link or the solve is reported. No two groups on a puzzle have a member in common, counting those who left. The other verdicts, such as the call for a revision, follow the rules above too.
- **Results.** A second result is accepted exactly when it's a solve or a mistake that replaces a call-off or a giving up, and is dated from the start to that result. Nothing replaces a solve or a mistake. A hint that's dated after a test's end doesn't change the verdict when it's reported.
- **One test at a time.** A puzzle never has two running tests that can still count.
- **Groups.** A group is formed only for a draft that needs a test, and has the size that was asked for. Its members are free for a session, in no other running test and not earmarked for another related puzzle. `form_group` never returns `None` while such a draft has enough fresh people like that, and each related final could spare a whole group.
- **Earmarks.** No group or swap spoils anyone for another puzzle that they're earmarked for, and that earmark stays active. `form_group` never returns `None` while a draft needs a test and a whole group of its own earmarked people are free for a session and in no running test. Earmarks are accepted, refused and listed as above, oldest first and with the right states. Only `earmark`, `release_earmark` and `remove_volunteer` add or delete one.
- **Holding back.** A group or swap for a puzzle that isn't a final leaves every final the people that it needs, spare groups included, and its room for related finals. One for a final leaves every *other* final its minimum, and its room for the minimums of related finals besides the one being tested. A final that was already below that keeps all that it had.
- **Reserves.** `reserves` lists just the finals that still need people, with the counts that are described above. A final's solve never raises its own need, unless it's a hinted solve that replaces a call-off. The room that a final leaves for others, which `needed` includes, can still grow after a solve.
- **Swaps.** A swap is accepted exactly when none of the reasons above fits. It puts the newcomer in the leaver's place, records that they've seen the puzzle, stops counting what the leaver saw afterward, and changes nothing else. The test can then count, the group keeps its size, and the newcomer is in no other running test.
- **Hints.** `running_tests` lists each running test once. It says to give a hint exactly when the test can still count, is stuck, has hints left and has a member who's a volunteer. Its other advice follows the rules too, so a group with no volunteer is never told to give up. Being stuck is timed from the latest of the test's start, progress and hints, in whatever order they're reported.
- **Reports.** A call that's refused changes nothing, and one that's accepted changes only what it's about. No call forgets a sighting, a link, a test, a swap, a hint, a solve or a mistake.
- **Restarts.** `restore` accepts what the same build's `save` returned, and gives back the same puzzles, tests, swaps, volunteers, sightings, links and earmarks, in the same order.

**A final can still run out of people.** Holding back protects it only from other puzzles' tests, and only while it's in `reserves`. Swaps in its own test, spoilers, earmarks or a pass that's taken back can all leave it short.

The proofs stop at the library's edge. They know only what your service reports, and can't make it store a save before it shows a group its puzzle. They're about calls that return, so they don't cover running out of memory.

**Only tested,** mostly against a plain model:
- Which puzzle and which people go first, earmarked people included.
- A group is found when a related final has less than a whole group to spare, within the limits under How it decides.
- A new group uses spare groups only when no other group is found, and they never make a final wait while no test is running.
- A final that's covered by its earmarks holds nobody back.
- A hunt with just enough people can finish, if no puzzle feeds two finals, every test is a clean solve and there are no swaps or earmarks.
- Which `Problem` a refusal gives.
- Straight after a swap, no other test is keeping the leaver busy.
- An earlier build's save is read, and a damaged save is refused.
- The Rust caller.

**Checked at run time:** the numbers in a `Policy` that Rust passes in, and on each `restore`, the checksum and the rules that testers and leavers have seen their puzzles, that groups share nobody, that only a puzzle's latest test can still count and that chains of links are complete. A restore doesn't judge the tests against the sightings again, so don't edit a save.

The tests in hosts/rust include a hunt of 1,000 volunteers and 481 puzzles. Its 1,166 tests are scheduled in under half a second, and a call that finds everyone held back takes about 30 ms. With 2,940 earmarks, the hunt takes under a second. Passing one place along 991 people takes about 30 ms.
