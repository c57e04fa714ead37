//! Runs a hunt that's larger than the largest real ones, and keeps its own record of who saw what.
//! Pass `--nocapture` to see the timings.
use editors::Result;
use std::collections::HashMap;
use std::time::{Duration, Instant, SystemTime};
use stet_fresheyes::{stet, Availability, EarmarkState, Hunt, Outcome, Policy, Problem, Verdict};

const VOLUNTEERS: usize = 1000;
const ROUNDS: usize = 30;
const FEEDERS_PER_ROUND: usize = 15;

/// Puzzles are named like paths, so "/3/" is the final that uses the answer of "/3/7/", and "/" is
/// the last final of all. Returns the hunt, and those names.
fn large_hunt(now: SystemTime, last_final: &Policy) -> Result<(Hunt, Vec<String>)> {
    let mut hunt = Hunt::new()?;
    let free = Availability::FreeUntil(now + Duration::from_secs(3600));
    for person in 0..VOLUNTEERS {
        hunt.set_availability(&format!("solver {person}"), &free)?;
    }

    hunt.add_puzzle("/", &[], last_final, now)?;
    let mut names = vec!["/".to_string()];
    let mut add = |name: &str, above: &str| -> Result<()> {
        hunt.add_puzzle(name, &[], &Policy::with_defaults(), now)?;
        hunt.link(above, name)?;
        hunt.submit_draft(name)?;
        names.push(name.into());
        Ok(())
    };
    for round in 0..ROUNDS {
        add(&format!("/{round}/"), "/")?;
        for feeder in 0..FEEDERS_PER_ROUND {
            add(&format!("/{round}/{feeder}/"), &format!("/{round}/"))?;
        }
    }
    Ok((hunt, names))
}

/// Runs tests until no more can start. Every seventh finds a mistake, which is fixed at once.
fn test_everything(
    hunt: &mut Hunt,
    seen: &mut HashMap<String, Vec<String>>,
    now: SystemTime,
) -> Result<usize> {
    let mut count = 0;
    loop {
        while let Some(group) = hunt.form_group(now)? {
            let puzzle = &group.test.puzzle;
            for person in group.members {
                let earlier = seen.entry(person).or_default();
                assert!(!earlier
                    .iter()
                    .any(|it| it.starts_with(puzzle) || puzzle.starts_with(it)));
                earlier.push(puzzle.clone());
            }
        }

        let running = hunt.running_tests(now)?;
        if running.is_empty() {
            return Ok(count);
        }
        for test in running.iter().map(|it| &it.group.test) {
            count += 1;
            let outcome = if count % 7 == 0 {
                Outcome::Broken
            } else {
                Outcome::Solved
            };
            if hunt.report_result(test, outcome, now)? == Verdict::NeedsRevision {
                hunt.submit_draft(&test.puzzle)?;
            }
        }
    }
}

#[test]
fn the_last_final_can_be_tested_after_everything_else() -> Result<()> {
    let (now, started) = (SystemTime::now(), Instant::now());
    let (mut hunt, names) = large_hunt(now, &Policy::with_defaults())?;
    let mut seen = HashMap::new();
    let mut count = test_everything(&mut hunt, &mut seen, now)?;

    hunt = Hunt::restore(&hunt.save()?)?;
    hunt.submit_draft("/")?;
    count += test_everything(&mut hunt, &mut seen, now)?;
    for name in &names {
        assert_eq!(hunt.verdict(name)?, Verdict::Passed, "{name}");
    }
    println!(
        "{count} tests of {} puzzles took {:?}",
        names.len(),
        started.elapsed()
    );
    Ok(())
}

#[test]
fn everyone_can_be_earmarked() -> Result<()> {
    let (now, started) = (SystemTime::now(), Instant::now());
    let (mut hunt, names) = large_hunt(now, &Policy::with_defaults())?;

    // The last final gets the first 30 people. Everyone else gets one puzzle in each of 3 rounds.
    let mut earmarks = 0;
    for number in 0..VOLUNTEERS {
        let person = format!("solver {number}");
        let puzzles = match number {
            0..30 => vec![&names[0]],
            _ => Vec::from_iter((0..3).map(|i| &names[1 + (number + i * 160) % 480])),
        };
        for puzzle in puzzles {
            hunt.earmark(&person, puzzle)?;
            earmarks += 1;
        }
    }
    println!("{earmarks} earmarks took {:?}", started.elapsed());

    let mut seen = HashMap::new();
    let mut count = test_everything(&mut hunt, &mut seen, now)?;
    hunt = Hunt::restore(&hunt.save()?)?;
    let kept = hunt.list_earmarks("/")?;
    let states = Vec::from_iter(kept.iter().map(|it| it.state));
    assert_eq!(states, [EarmarkState::Active; 30]);

    hunt.submit_draft("/")?;
    count += test_everything(&mut hunt, &mut seen, now)?;
    for name in &names {
        assert_eq!(hunt.verdict(name)?, Verdict::Passed, "{name}");
    }
    assert_eq!(hunt.list_earmarks("/")?[0].state, EarmarkState::Spent);
    println!("{count} tests with earmarks took {:?}", started.elapsed());
    Ok(())
}

#[test]
fn one_place_can_pass_to_everyone_whom_the_finals_can_spare() -> Result<()> {
    let now = SystemTime::now();
    let (mut hunt, _) = large_hunt(now, &Policy::with_defaults())?;
    let mut group = hunt.form_group(now)?.ok_or("no group")?;
    assert_eq!(group.test.puzzle, "/0/");

    // The last final keeps its minimum, which is 6 people.
    let started = Instant::now();
    for person in 3..VOLUNTEERS - 6 {
        let newcomer = format!("solver {person}");
        group = hunt.swap(&group.test, &group.members[0], &newcomer, now)?;
        assert_eq!(group.members, [newcomer.as_str(), "solver 1", "solver 2"]);
    }
    println!("{} swaps took {:?}", VOLUNTEERS - 9, started.elapsed());

    hunt = Hunt::restore(&hunt.save()?)?;
    let Err(stet::Error::Failed(problem)) = hunt.swap(&group.test, "solver 1", "solver 999", now)
    else {
        panic!("a swap took someone whom the last final needs");
    };
    assert_eq!(problem, Problem::HeldBackFor("/".into()));
    Ok(())
}

#[test]
fn every_leaver_can_be_heard_to_read_the_solution_before_their_swap() -> Result<()> {
    let now = SystemTime::now();
    let later = now + Duration::from_secs(60);
    let (mut hunt, _) = large_hunt(now, &Policy::with_defaults())?;
    let mut group = hunt.form_group(now)?.ok_or("no group")?;

    let started = Instant::now();
    for person in 3..VOLUNTEERS - 6 {
        let (leaver, newcomer) = (&group.members[0], format!("solver {person}"));
        hunt.report_spoiler(leaver, "/0/", later)?;
        assert_eq!(hunt.verdict("/0/")?, Verdict::NeedsTest);
        group = hunt.swap(&group.test, leaver, &newcomer, now)?;
    }
    println!("saving a test each time took {:?}", started.elapsed());

    hunt = Hunt::restore(&hunt.save()?)?;
    assert_eq!(hunt.verdict("/0/")?, Verdict::BeingTested);
    Ok(())
}

/// This is the most work that one call can do: every puzzle has candidates, and all are held back.
#[test]
fn nobody_is_taken_from_a_final_that_needs_everyone() -> Result<()> {
    let now = SystemTime::now();
    let greedy = Policy {
        required_solves: 1000,
        ..Policy::with_defaults()
    };
    let (mut hunt, _) = large_hunt(now, &greedy)?;

    let started = Instant::now();
    assert_eq!(hunt.form_group(now)?, None);
    println!("finding no group took {:?}", started.elapsed());
    Ok(())
}

#[test]
fn only_finals_take_people_from_spare_groups() -> Result<()> {
    let now = SystemTime::now();
    let greedy = Policy {
        spare_groups: 1000,
        ..Policy::with_defaults()
    };
    let (mut hunt, _) = large_hunt(now, &greedy)?;

    for round in 0..ROUNDS {
        let puzzle = hunt.form_group(now)?.map(|group| group.test.puzzle);
        assert_eq!(puzzle, Some(format!("/{round}/")));
    }
    assert_eq!(hunt.form_group(now)?, None);
    Ok(())
}
