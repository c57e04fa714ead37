// Why a hint that comes after its test has ended changes no verdict.
// src/puzzle.stet can't have a part outside its folder, so this is a module.
import ../src/puzzle { Puzzle }
import ../src/test_record { Test }

// A verdict goes only by the hints that came before each test ended.
pub proof fn verdicts_agree(earlier: Puzzle, later: Puzzle) {
  require later.is_made_of(earlier.policy, earlier.version, earlier.is_withdrawn, later.tests)
  require later.tests.size == earlier.tests.size
  require every i, was in earlier.tests {
    test = later.tests[i]
    identical(test, Test { ..was, hints: test.hints, stuck_since: test.stuck_since })
      and if was.ending is some(ending) {
        test.was_hinted_by(ending.at) == was.was_hinted_by(ending.at)
      }
  }

  claim later.verdict() == earlier.verdict()

  prove later.solve_count() == earlier.solve_count()
}
