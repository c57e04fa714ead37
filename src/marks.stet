// Keeps each test's marks in step with who saw what, and when. A verdict reads only the marks, so
// it never has to search the sightings.
part of fresheyes

type Puzzles = Map<PuzzleName, Puzzle>

// Whether each test has each member's mark, from when they first knew too much. Only known puzzles
// may be linked, or adding a puzzle could spoil an earlier test.
spec fn Hunt.is_in_step(self) -> Bool {
  @links_only_known_puzzles() and every name, puzzle in @puzzles {
    every test in puzzle.tests { has_every_mark(test, name, @spoilers) }
  }
}

spec fn Hunt.links_only_known_puzzles(self) -> Bool {
  every above: PuzzleName {
    every below: PuzzleName {
      if above != below and @spoilers.shows(above, below) {
        @puzzles.has(above) and @puzzles.has(below)
      }
    }
  }
}

spec fn has_every_mark(test: Test, name: Str, spoilers: Spoilers) -> Bool {
  every person: Person {
    every time: Moment {
      if saw_outside_test(test, name, spoilers, person, time) { test.has_mark(person, time) }
    }
  }
}

// Whether, by `time` and before leaving this test of the puzzle called `name`, `person` had seen a
// related puzzle, or had seen this one before joining. Only a person's first sighting of a puzzle
// is kept, so a spoiler for this one that came after they joined is known only by the mark that
// it's proved to leave.
spec fn saw_outside_test(
  test: Test,
  name: Str,
  spoilers: Spoilers,
  person: Str,
  time: Moment,
) -> Bool {
  any other: PuzzleName {
    spoilers.share_an_answer(other, name)
      and spoilers.first_seen(person, other) is some(at)
      and at <= time
      and test.keeps_until(person, at)
      and (other != name or joined_after(test, person, at))
  }
}

spec fn joined_after(test: Test, person: Str, at: Moment) -> Bool {
  at < test.started or test.steps_in_after(person, at)
}

// Marks the tests that `person` took of any puzzle that's related to `seen`.
fn mark_related_tests(
  edit puzzles: Puzzles,
  spoilers: Spoilers,
  person: Str,
  seen: Str,
  at: Moment,
) {
  claim are_marked(puzzles, old puzzles, spoilers, person, seen, at)

  for name, edit puzzle in puzzles {
    invariant every other: PuzzleName { puzzles.has(other) == (old puzzles).has(other) }
    invariant every other, now in puzzles {
      (old puzzles).get(other) is some(was)
        and if not _rest.has(other) and spoilers.share_an_answer(seen, other) {
          now.is_marked_from(was, person, at)
        } else {
          identical(now, was)
        }
    }

    if spoilers.are_related(seen, name) { puzzle.note_spoiler(person, at) }
  }
}

// Whether those tests are marked, and nothing else has changed.
spec fn are_marked(
  puzzles: Puzzles,
  earlier: Puzzles,
  spoilers: Spoilers,
  person: Str,
  seen: Str,
  at: Moment,
) -> Bool {
  (every name: PuzzleName { puzzles.has(name) == earlier.has(name) })
    and every name, puzzle in puzzles {
      earlier.get(name) is some(was)
        and if spoilers.share_an_answer(seen, name) {
          puzzle.is_marked_from(was, person, at)
        } else {
          identical(puzzle, was)
        }
    }
}

// Marks every test whose members have seen another puzzle that's related to the one they tested.
fn recheck_tests(edit puzzles: Puzzles, spoilers: Spoilers) {
  claim are_rechecked(puzzles, old puzzles, spoilers)

  for name, edit puzzle in puzzles { recheck_testers(edit puzzle, name, spoilers) }
}

spec fn are_rechecked(puzzles: Puzzles, earlier: Puzzles, spoilers: Spoilers) -> Bool {
  (every name: PuzzleName { puzzles.has(name) == earlier.has(name) })
    and every name, puzzle in puzzles {
      earlier.get(name) is some(was) and is_rechecked(puzzle, was, name, spoilers)
    }
}

fn recheck_testers(edit puzzle: Puzzle, name: Str, spoilers: Spoilers) {
  claim is_rechecked(puzzle, old puzzle, name, spoilers)

  testers = puzzle.tests.flat_map(test => test.members + test.swaps.map(swap => swap.leaver))
  prove every test in puzzle.tests {
    every person: Person {
      if test.has_had(person) { testers.has(person) }
    }
  }

  for done, person in testers {
    invariant has_only_fair_marks(puzzle, old puzzle, name, spoilers)
    invariant every tester in testers[..done] {
      every at: Moment {
        if spoilers.saw_related_at(tester, name, at) { puzzle.marks_each_test_of(tester, at) }
      }
    }

    if spoilers.first_related_sighting(person, name) is some(at) { puzzle.note_spoiler(person, at) }
  }
}

// Whether each test is marked from its members' first related sighting, and nothing else has
// changed.
spec fn is_rechecked(puzzle: Puzzle, earlier: Puzzle, name: Str, spoilers: Spoilers) -> Bool {
  has_only_fair_marks(puzzle, earlier, name, spoilers) and every test in puzzle.tests {
    every person: Person {
      every at: Moment {
        if test.keeps_until(person, at) and spoilers.saw_related_at(person, name, at) {
          test.has_mark(person, at)
        }
      }
    }
  }
}

// Whether each mark is as it was, or has moved back to when its person saw a related puzzle.
spec fn has_only_fair_marks(
  puzzle: Puzzle,
  earlier: Puzzle,
  name: Str,
  spoilers: Spoilers,
) -> Bool {
  puzzle.changed_only_marks(earlier) and every i, was in earlier.tests {
    every person: Person {
      puzzle.tests[i].marks.get(person) == was.marks.get(person)
        or (puzzle.tests[i].marks.get(person) is some(at)
          and not was.has_mark(person, at)
          and was.keeps_until(person, at)
          and spoilers.saw_related_at(person, name, at))
    }
  }
}
