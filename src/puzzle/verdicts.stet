// Judges a draft by its tests.
part of puzzle

// Where a puzzle stands, and so what to do about it next.
pub type Verdict = needs_draft | needs_test | being_tested | needs_revision | passed | withdrawn

// A draft is tested by one group at a time, so that a flaw costs only one group's fresh eyes.
pub fn Puzzle.verdict(self) -> Verdict {
  spec has_draft = @version > 0 and not @is_withdrawn

  claim (result is :passed) == (has_draft and @has_required_solves() and not @has_mistake())
  claim (result is :needs_revision) == (has_draft and @is_sent_back())
  claim (result is :withdrawn) == @is_withdrawn
  claim (result is :needs_draft) == (@version == 0 and not @is_withdrawn)
  claim if result is :being_tested | :needs_test {
    (result is :being_tested) == @has_test_under_way()
  }

  if @is_withdrawn { return :withdrawn }
  if @version == 0 { return :needs_draft }
  if @is_broken() { return :needs_revision }
  if @clean_solves() >= @policy.required_solves { return :passed }

  setbacks = @tests.count(test => test.version == @version and test.is_setback())
  if setbacks >= @policy.setbacks_before_revision { return :needs_revision }

  if @tests.any(test => @is_live(test)) { :being_tested } else { :needs_test }
}

pub fn Puzzle.clean_solves(self) -> Int {
  claim result == @solve_count()

  @tests.count(test => test.version == @version and test.is_clean_solve())
}

// Whether a group has found a mistake in the current draft, which can then never pass.
fn Puzzle.is_broken(self) -> Bool {
  claim result == @has_mistake()

  @tests.any(test => test.version == @version and test.ended_as(:broken))
}

// Whether a test's result could still matter.
fn Puzzle.is_live(self, test: Test) -> Bool {
  claim result == @could_count(test)

  @is_wanted(test) and not test.is_spoiled()
}

// Whether a test is running, and is of a draft that could still pass.
fn Puzzle.is_wanted(self, test: Test) -> Bool {
  claim result == @could_count_if_unmarked(test)

  test.is_running() and test.version == @version and not @is_withdrawn and not @is_broken()
}

// The rest of this file is rules for the claims. They're written apart from the code above.

// The spec's rule for passing.
pub spec fn Puzzle.has_required_solves(self) -> Bool { @solve_count() >= @policy.required_solves }

// The rule for `clean_solves`.
pub spec fn Puzzle.solve_count(self) -> Int {
  @tests.count(test => {
    test.version == @version
      and test.ending is some(ending)
      and ending.outcome is :solved
      and not test.was_hinted_by(ending.at)
      and not test.is_marked_by(ending.at)
  })
}

// The rule for `is_broken`.
spec fn Puzzle.has_mistake(self) -> Bool {
  any test in @tests {
    test.version == @version and test.ending is some(ending) and ending.outcome is :broken
  }
}

// Whether the current draft has a mistake, or too many setbacks and too few solves.
spec fn Puzzle.is_sent_back(self) -> Bool {
  setbacks = @tests.count(test => {
    test.version == @version
      and test.ending is some(ending)
      and (ending.outcome is :gave_up
        or (ending.outcome is :solved and test.was_hinted_by(ending.at)))
  })

  @has_mistake() or (setbacks >= @policy.setbacks_before_revision and not @has_required_solves())
}

spec fn Puzzle.has_test_under_way(self) -> Bool {
  any test in @tests { @could_count(test) }
}

// The rule for `is_live`.
pub spec fn Puzzle.could_count(self, test: Test) -> Bool {
  @could_count_if_unmarked(test) and not test.is_marked()
}

// The rule for `is_wanted`.
spec fn Puzzle.could_count_if_unmarked(self, test: Test) -> Bool {
  test.ending is none and test.version == @version and not @is_withdrawn and not @has_mistake()
}
