// Why a restart forgets nothing. This makes the same two calls that the service does.
part of fresheyes

fn Hunt.restarted(self) -> Hunt fails Problem {
  // It has the same puzzles, tests, volunteers, sightings, links and earmarks, in the same order.
  claim succeeds and bytes.is_copy<Hunt>(result, self)
  claim if succeeds { result.spoilers.includes(@spoilers) }
  claim if succeeds and @is_in_step() { result.is_in_step() }

  restored = Hunt.restore(@save())
  proof copy_keeps_step(self, restored)
  restored
}

proof fn copy_keeps_step(earlier: Hunt, later: Hunt) {
  require bytes.is_copy<Hunt>(later, earlier)
  claim if earlier.is_in_step() { later.is_in_step() }

  if earlier.is_in_step() {
    copy_has_same_spoilers(earlier.spoilers, later.spoilers)
    prove later.links_only_known_puzzles()
    prove every name, puzzle in later.puzzles {
      earlier.puzzles.get(name) is some(was) and bytes.is_copy<Puzzle>(puzzle, was)
    }

    prove every name, puzzle in later.puzzles {
      every i, test in puzzle.tests { has_every_mark(test, name, later.spoilers) }
    } by {
      copy_has_same_marks(earlier.puzzles[name], puzzle)
      test_is_copied(earlier.puzzles[name].tests[i], test, name, earlier.spoilers, later.spoilers)
    }
  }
}

// Whether the two have the same links and sightings.
spec fn are_alike(earlier: Spoilers, later: Spoilers) -> Bool {
  every puzzle: PuzzleName {
    (every answer: PuzzleName { later.shows(puzzle, answer) == earlier.shows(puzzle, answer) })
      and every person: Person {
        later.first_seen(person, puzzle) == earlier.first_seen(person, puzzle)
      }
  }
}

proof fn copy_has_same_spoilers(earlier: Spoilers, later: Spoilers) {
  require bytes.is_copy<Spoilers>(later, earlier)
  claim are_alike(earlier, later)
}

proof fn copy_has_same_marks(earlier: Puzzle, later: Puzzle) {
  require bytes.is_copy<Puzzle>(later, earlier)
  claim later.tests.size == earlier.tests.size
  claim every i, test in later.tests { only_gains_marks(earlier.tests[i], test) }
}

proof fn test_is_copied(was: Test, test: Test, name: Str, earlier: Spoilers, later: Spoilers) {
  require has_every_mark(was, name, earlier), only_gains_marks(was, test), are_alike(earlier, later)
  claim has_every_mark(test, name, later)
}
