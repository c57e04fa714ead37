// Keeps each test's `spoiled_at` mark in step with who saw what, and when. A verdict reads only the
// marks, so it never has to search the sightings.
part of fresheyes

type Puzzles = Map<PuzzleName, Puzzle>

// Whether each test is marked as spoiled from when any of its members first knew too much. Only
// known puzzles may be linked, or adding a puzzle could spoil an earlier test.
spec fn Hunt.is_in_step(self) -> Bool {
  @links_only_known_puzzles() and every name, puzzle in @puzzles {
    every test in puzzle.tests { has_every_mark(test, name, @spoilers) }
  }
}

spec fn Hunt.links_only_known_puzzles(self) -> Bool {
  every above: PuzzleName {
    every below: PuzzleName {
      if above != below and @spoilers.shows(above, below) {
        @puzzles.has(above) and @puzzles.has(below)
      }
    }
  }
}

spec fn has_every_mark(test: Test, name: Str, spoilers: Spoilers) -> Bool {
  every time: Moment {
    if knew_too_much(test, name, spoilers, time) { test.is_marked_by(time) }
  }
}

// Whether, by `time` and before leaving, a member of this test of the puzzle called `name` had seen
// a related puzzle, or had seen this one before joining. Only a person's first sighting of a puzzle
// is kept, so a spoiler for this one that came after they joined is known only by the mark that
// it's proved to leave.
spec fn knew_too_much(test: Test, name: Str, spoilers: Spoilers, time: Moment) -> Bool {
  any person: Person {
    any other: PuzzleName {
      spoilers.share_an_answer(other, name)
        and spoilers.first_seen(person, other) is some(at)
        and at <= time
        and test.keeps_until(person, at)
        and (other != name or joined_after(test, person, at))
    }
  }
}

spec fn joined_after(test: Test, person: Str, at: Moment) -> Bool {
  at < test.started or any swap in test.swaps { swap.newcomer == person and at < swap.at }
}

// Marks the tests that `person` took of any puzzle that's related to `seen`.
fn mark_related_tests(
  edit puzzles: Puzzles,
  spoilers: Spoilers,
  person: Str,
  seen: Str,
  at: Moment,
) {
  claim are_marked(puzzles, old puzzles, spoilers, person, seen, at)

  for name, edit puzzle in puzzles {
    invariant every other: PuzzleName { puzzles.has(other) == (old puzzles).has(other) }
    invariant every other, now in puzzles {
      (old puzzles).get(other) is some(was)
        and if not _rest.has(other) and spoilers.share_an_answer(seen, other) {
          now.is_marked_from(was, person, at)
        } else {
          identical(now, was)
        }
    }

    if spoilers.are_related(seen, name) { puzzle.note_spoiler(person, at) }
  }
}

// Whether those tests are marked, and nothing else has changed.
spec fn are_marked(
  puzzles: Puzzles,
  earlier: Puzzles,
  spoilers: Spoilers,
  person: Str,
  seen: Str,
  at: Moment,
) -> Bool {
  (every name: PuzzleName { puzzles.has(name) == earlier.has(name) })
    and every name, puzzle in puzzles {
      earlier.get(name) is some(was)
        and if spoilers.share_an_answer(seen, name) {
          puzzle.is_marked_from(was, person, at)
        } else {
          identical(puzzle, was)
        }
    }
}

// Marks every test whose members have seen another puzzle that's related to the one they tested.
fn recheck_tests(edit puzzles: Puzzles, spoilers: Spoilers) {
  claim are_rechecked(puzzles, old puzzles, spoilers)

  for name, edit puzzle in puzzles { recheck_testers(edit puzzle, name, spoilers) }
}

spec fn are_rechecked(puzzles: Puzzles, earlier: Puzzles, spoilers: Spoilers) -> Bool {
  (every name: PuzzleName { puzzles.has(name) == earlier.has(name) })
    and every name, puzzle in puzzles {
      earlier.get(name) is some(was) and is_rechecked(puzzle, was, name, spoilers)
    }
}

fn recheck_testers(edit puzzle: Puzzle, name: Str, spoilers: Spoilers) {
  claim is_rechecked(puzzle, old puzzle, name, spoilers)

  testers = puzzle.tests.flat_map(test => test.members + test.swaps.map(swap => swap.leaver))
  prove every test in puzzle.tests {
    every person: Person {
      if test.has_had(person) { testers.has(person) }
    }
  }

  for done, person in testers {
    invariant has_only_fair_marks(puzzle, old puzzle, name, spoilers)
    invariant every tester in testers[..done] {
      every at: Moment {
        if spoilers.saw_related_at(tester, name, at) { puzzle.is_spoiled_by(tester, at) }
      }
    }

    if spoilers.first_related_sighting(person, name) is some(at) { puzzle.note_spoiler(person, at) }
  }
}

// Whether each test is marked from its members' first related sighting, and nothing else has
// changed.
spec fn is_rechecked(puzzle: Puzzle, earlier: Puzzle, name: Str, spoilers: Spoilers) -> Bool {
  has_only_fair_marks(puzzle, earlier, name, spoilers) and every test in puzzle.tests {
    every person: Person {
      every at: Moment {
        if test.keeps_until(person, at) and spoilers.saw_related_at(person, name, at) {
          test.is_marked_by(at)
        }
      }
    }
  }
}

// Whether each mark is as it was, or has moved back to when a member saw a related puzzle.
spec fn has_only_fair_marks(
  puzzle: Puzzle,
  earlier: Puzzle,
  name: Str,
  spoilers: Spoilers,
) -> Bool {
  puzzle.changed_only_marks(earlier) and every i, was in earlier.tests {
    puzzle.tests[i].spoiled_at == was.spoiled_at
      or (puzzle.tests[i].spoiled_at is some(at)
        and not was.is_marked_by(at)
        and any person: Person {
          was.keeps_until(person, at) and spoilers.saw_related_at(person, name, at)
        })
  }
}
