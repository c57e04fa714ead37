// The terms in which claims say what a call changes in a puzzle, and what it leaves alone.
part of puzzle

// Whether the puzzle is made of just these parts.
pub spec fn Puzzle.is_made_of(
  self,
  policy: Policy,
  version: Int,
  is_withdrawn: Bool,
  tests: [Test],
) -> Bool {
  @policy == policy
    and @version == version
    and @is_withdrawn == is_withdrawn
    and identical(@tests, tests)
}

// Whether every test that `earlier` had is still here, with its people, swaps, version and hints,
// with its result or one that may replace it, and with each mark from before its person left.
pub spec fn Puzzle.includes(self, earlier: Puzzle) -> Bool {
  @tests.size >= earlier.tests.size and every i, was in earlier.tests {
    @tests[i].has_group_of(was)
      and @tests[i].version == was.version
      and (@tests[i].ending == was.ending
        or (@tests[i].ending is some(ending) and was.may_end_as(ending)))
      and (every at in was.hints { @tests[i].hints.has(at) })
      and @tests[i].keeps_marks_of(was)
  }
}

// Whether this is `earlier`, apart from its tests' marks.
pub spec fn Puzzle.changed_only_marks(self, earlier: Puzzle) -> Bool {
  @policy == earlier.policy
    and @version == earlier.version
    and @is_withdrawn == earlier.is_withdrawn
    and @tests.size == earlier.tests.size
    and every i, was in earlier.tests {
      identical(@tests[i], Test { ..was, marks: @tests[i].marks })
    }
}

// Whether this is `earlier`, with `person` marked from `at` in just the tests that they took, and
// hadn't left.
pub spec fn Puzzle.is_marked_from(self, earlier: Puzzle, person: Str, at: Moment) -> Bool {
  @changed_only_marks(earlier)
    and every i, was in earlier.tests { @tests[i].is_marked_from(was, person, at) }
}

// Whether each test that `person` took, and hadn't left, has their mark from `at` or earlier.
pub spec fn Puzzle.marks_each_test_of(self, person: Str, at: Moment) -> Bool {
  every test in @tests {
    if test.keeps_until(person, at) { test.has_mark(person, at) }
  }
}
