// Counts how many more fresh people it takes to pass a puzzle.
part of puzzle

// How many more fresh people it takes to pass this puzzle, with its spare groups.
pub fn Puzzle.count_need(self) -> Size {
  claim result == @need()

  // A puzzle that's waiting for a group is never said to need less than one.
  claim if @verdict() is :needs_draft | :needs_test | :needs_revision {
    result >= @policy.group_size
  }

  required = Int(@policy.required_solves)
  solves_to_start = match @verdict() {
    :passed | :withdrawn => return 0
    :needs_draft | :needs_revision => required
    :needs_test | :being_tested => required - @solves_to_count_on()
  }

  (solves_to_start + @policy.spare_groups) * @policy.group_size
}

// How many more fresh people it takes to pass this puzzle, without its spare groups. A running test
// may fail, so it only counts as far as `count_need` already relies on it.
pub fn Puzzle.count_minimum(self) -> Size {
  claim result == @minimum()

  // While no group could be solving it, only the spare groups are left out.
  claim if @verdict() is :needs_draft | :needs_test | :needs_revision {
    result == @need() - @policy.spare_groups * @policy.group_size
  }

  solves = match @verdict() {
    :passed | :withdrawn => return 0
    :needs_draft | :needs_revision => 0
    :needs_test | :being_tested => if @is_going_back() { 0 } else { @clean_solves() }
  }

  min((@policy.required_solves - solves) * @policy.group_size, @count_need())
}

// The draft's clean solves, and one more if a group could still make one. There are none to count
// on if a hinted group is about to have the draft sent back.
fn Puzzle.solves_to_count_on(self) -> Int {
  if @is_going_back() { return 0 }
  @clean_solves() + Int(@tests.any(test => @is_live(test) and not test.is_hinted()))
}

// Whether the draft will have had too many setbacks, once its hinted groups have finished.
fn Puzzle.is_going_back(self) -> Bool {
  claim result == (@setbacks_in_sight() >= @policy.setbacks_before_revision)

  setbacks = @tests.count(test => {
    test.version == @version and (test.is_setback() or test.is_setback_to_come())
  })

  setbacks >= @policy.setbacks_before_revision
}

// The rest of this file is rules for the claims. They're written apart from the code above.

// How many people it takes for the solves that are neither made nor under way, and the spare
// groups.
pub spec fn Puzzle.need(self) -> Int {
  groups = @policy.required_solves + @policy.spare_groups
  if @is_withdrawn { return 0 }
  if @version == 0 or @has_mistake() { return groups * @policy.group_size }
  if @has_required_solves() { return 0 }
  if @setbacks_in_sight() >= @policy.setbacks_before_revision { return groups * @policy.group_size }
  (groups - @solve_count() - Int(@has_solve_under_way())) * @policy.group_size
}

// How many people it takes for the clean solves that are still lacking, but no more than `need`.
pub spec fn Puzzle.minimum(self) -> Int {
  starts_again =
    @version == 0 or @has_mistake() or @setbacks_in_sight() >= @policy.setbacks_before_revision
  lacking = max(@policy.required_solves - if starts_again { 0 } else { @solve_count() }, 0)
  min(lacking * @policy.group_size, @need())
}

spec fn Puzzle.has_solve_under_way(self) -> Bool {
  any test in @tests { @could_count(test) and test.hints.size == 0 }
}

// The setbacks that the draft will have had, once its hinted groups have finished.
spec fn Puzzle.setbacks_in_sight(self) -> Int {
  @tests.count(test => {
    test.version == @version and match test.ending {
      some(ending) =>
        ending.outcome is :gave_up or (ending.outcome is :solved and test.was_hinted_by(ending.at))
      none => test.hints.size > 0
    }
  })
}
