// Why each call that adds a sighting or a link keeps the tests' marks in step with them.
part of fresheyes

proof fn link_keeps_step(earlier: Hunt, later: Hunt, above: Str, feeder: Str) {
  require earlier.puzzles.has(above), earlier.puzzles.has(feeder)
  require later.spoilers.adds_link(earlier.spoilers, above, feeder)
  require are_rechecked(later.puzzles, earlier.puzzles, later.spoilers)
  claim if earlier.is_in_step() { later.is_in_step() }

  if earlier.is_in_step() {
    prove every name, puzzle in later.puzzles {
      every i, test in puzzle.tests { has_every_mark(test, name, later.spoilers) }
    } by {
      test_is_rechecked(
        earlier.puzzles[name].tests[i],
        test,
        name,
        earlier.spoilers,
        later.spoilers,
      )
    }
  }
}

// The recheck covers the other puzzles, and a link changes nothing about the tested one itself.
proof fn test_is_rechecked(was: Test, test: Test, name: Str, earlier: Spoilers, later: Spoilers) {
  require has_every_mark(was, name, earlier), only_gains_marks(was, test)
  require every person: Person {
    later.first_seen(person, name) == earlier.first_seen(person, name)
  }

  require every person: Person {
    every at: Moment {
      if test.keeps_until(person, at) and later.saw_related_at(person, name, at) {
        test.has_mark(person, at)
      }
    }
  }

  claim has_every_mark(test, name, later)
}

// Whether `test` has the people and times of `was`, and each of its marks or an earlier one.
spec fn only_gains_marks(was: Test, test: Test) -> Bool {
  test.members == was.members
    and test.swaps == was.swaps
    and test.started == was.started
    and every person, at in was.marks { test.has_mark(person, at) }
}

proof fn marking_forgets_nothing(was: Puzzle, now: Puzzle, person: Str, at: Moment) {
  require identical(now, was) or now.is_marked_from(was, person, at)
  claim now.includes(was)
}

proof fn spoiler_keeps_step(earlier: Hunt, later: Hunt, person: Str, seen: Str, at: Moment) {
  require later.spoilers.adds_sightings(earlier.spoilers, [person], seen, at)
  require are_marked(later.puzzles, earlier.puzzles, later.spoilers, person, seen, at)
  claim if earlier.is_in_step() { later.is_in_step() }

  if earlier.is_in_step() {
    prove every name, puzzle in later.puzzles {
      every i, test in puzzle.tests { has_every_mark(test, name, later.spoilers) }
    } by {
      test_allows_for(
        earlier.puzzles[name].tests[i],
        test,
        name,
        earlier.spoilers,
        later.spoilers,
        [person],
        seen,
        at,
      )
    }
  }
}

proof fn group_keeps_step(
  earlier: Hunt,
  later: Hunt,
  members: List<Person>,
  seen: Str,
  at: Moment,
) {
  require later.started_test(members, seen, at, earlier)
  require every person in members { not earlier.spoilers.knows_too_much(person, seen) }
  claim if earlier.is_in_step() { later.is_in_step() }

  if earlier.is_in_step() {
    prove every name, puzzle in later.puzzles {
      every i, test in puzzle.tests { has_every_mark(test, name, later.spoilers) }
    } by {
      if i < earlier.puzzles[name].tests.size {
        // Fresh people took no earlier test of a related puzzle.
        prove every person: Person {
          if test.has_had(person) { earlier.spoilers.has_seen(person, name) }
        }

        test_allows_for(
          earlier.puzzles[name].tests[i],
          test,
          name,
          earlier.spoilers,
          later.spoilers,
          members,
          seen,
          at,
        )
      } else {
        fresh_group_needs_no_mark(test, name, earlier.spoilers, later.spoilers)
      }
    }
  }
}

proof fn fresh_group_needs_no_mark(test: Test, name: Str, earlier: Spoilers, later: Spoilers) {
  require later.adds_sightings(earlier, test.members, name, test.started), test.swaps.size == 0
  require every person in test.members { not earlier.knows_too_much(person, name) }
  claim has_every_mark(test, name, later)
}

proof fn swap_keeps_step(earlier: Hunt, later: Hunt, id: TestId, swap: Swap) {
  require later.made_swap(id, swap, earlier), earlier.test_at(id).members.has(swap.leaver)
  require not earlier.spoilers.knows_too_much(swap.newcomer, id.puzzle)
  require swap.at >= earlier.test_at(id).started
  require every past in earlier.test_at(id).swaps { swap.at >= past.at }
  claim if earlier.is_in_step() { later.is_in_step() }

  if earlier.is_in_step() {
    prove every name, puzzle in later.puzzles {
      every i, test in puzzle.tests { has_every_mark(test, name, later.spoilers) }
    } by {
      was = earlier.puzzles[name].tests[i]
      if name == id.puzzle and i == id.number {
        swap_needs_no_mark(was, test, name, earlier.spoilers, later.spoilers, swap)
      } else {
        // A fresh newcomer took no other test of a related puzzle.
        prove if test.has_had(swap.newcomer) { earlier.spoilers.has_seen(swap.newcomer, name) }
        test_allows_for(
          was,
          test,
          name,
          earlier.spoilers,
          later.spoilers,
          [swap.newcomer],
          id.puzzle,
          swap.at,
        )
      }
    }
  }
}

// The newcomer knows nothing from before the swap, and the leaver counts for less than they did.
proof fn swap_needs_no_mark(
  was: Test,
  test: Test,
  name: Str,
  earlier: Spoilers,
  later: Spoilers,
  swap: Swap,
) {
  require has_every_mark(was, name, earlier),
    test.is_swapped_from(was, swap),
    was.members.has(swap.leaver)
  require later.adds_sightings(earlier, [swap.newcomer], name, swap.at)
  require not earlier.knows_too_much(swap.newcomer, name)
  require swap.at >= was.started, every past in was.swaps { swap.at >= past.at }
  claim has_every_mark(test, name, later)

  prove earlier.shows(name, name)
  prove not joined_after(test, swap.newcomer, swap.at)

  old_sightings_were_counted(was, test, name, earlier)
}

// New sightings leave a test in step, if it's marked for those that concern it.
proof fn test_allows_for(
  was: Test,
  test: Test,
  name: Str,
  earlier: Spoilers,
  later: Spoilers,
  people: [Person],
  seen: Str,
  at: Moment,
) {
  require has_every_mark(was, name, earlier), only_gains_marks(was, test)
  require later.adds_sightings(earlier, people, seen, at)
  require every person in people {
    if test.keeps_until(person, at) and earlier.share_an_answer(seen, name) {
      test.has_mark(person, at)
    }
  }

  claim has_every_mark(test, name, later)

  old_sightings_were_counted(was, test, name, earlier)
}

// An old sighting that counts against `test` counted against `was` too, so long as nobody who knew
// too much has joined it later or left it later.
proof fn old_sightings_were_counted(was: Test, test: Test, name: Str, earlier: Spoilers) {
  require every person: Person {
    every at: Moment {
      if earlier.knows_too_much(person, name) and test.keeps_until(person, at) {
        was.keeps_until(person, at)
          and if joined_after(test, person, at) { joined_after(was, person, at) }
      }
    }
  }

  claim every person: Person {
    every other: PuzzleName {
      if earlier.share_an_answer(other, name)
          and earlier.first_seen(person, other) is some(time)
          and test.keeps_until(person, time)
          and (other != name or joined_after(test, person, time)) {
        saw_outside_test(was, name, earlier, person, time)
      }
    }
  }
}
