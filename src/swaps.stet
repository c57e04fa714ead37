// Lets someone step in for a member who drops out of a running test.
part of fresheyes

// Puts `newcomer` in `leaver`'s place in a running test, and returns the group as it now is. The
// newcomer counts as having seen the puzzle from `at`. The leaver is no longer busy, and what they
// learn after `at` does the test no harm, even if it has been reported already, unless a later test
// of the puzzle has started. A swap isn't progress, so it doesn't put off a hint. Earmarks and
// reserves apply to the newcomer, as they do to a new group.
export fn Hunt.swap(edit self, id: TestId, leaver: Str, newcomer: Str, at: Moment) -> Assignment
    fails Problem {
  claim succeeds == (old self).may_swap(id, leaver, newcomer, at)
  claim if succeeds { @made_swap(id, Swap { leaver, newcomer, at }, old self) }
  claim if succeeds {
    test = @test_at(id)
    result.test == id and result.version == test.version and result.members == test.members
  }

  // Nobody is spent on a test that can't count.
  claim if succeeds { @puzzles[id.puzzle].could_count(@test_at(id)) }

  // The group is as large as it was, and neither person is fresh for its puzzle.
  claim if succeeds {
    result.members.size == (old self).test_at(id).members.size
      and result.members.has(newcomer)
      and not result.members.has(leaver)
      and @spoilers.knows_too_much(leaver, id.puzzle)
      and @spoilers.knows_too_much(newcomer, id.puzzle)
  }

  // The newcomer is in no other running test.
  claim if succeeds {
    every name, puzzle in @puzzles {
      every number, test in puzzle.tests {
        if test.ending is none and test.members.has(newcomer) {
          name == id.puzzle and number == id.number
        }
      }
    }
  }

  claim if succeeds { @keeps_earmarks(id.puzzle, old self) }
  claim if succeeds {
    @keeps_reserves(id.puzzle, old self) and @keeps_room(id.puzzle, old self)
  }

  puzzle = @puzzles.get(id.puzzle) else fail :unknown_test(id)
  test = puzzle.tests.get(id.number) else fail :unknown_test(id)
  if not test.is_running() { fail :already_finished(id) }
  if not puzzle.is_live_without(id.number, leaver, at) { fail :should_be_called_off(id) }
  if at < test.started or test.swaps.any(swap => at < swap.at) { fail :swap_too_early(id) }
  if not test.members.has(leaver) { fail :not_a_member(leaver) }
  @check_newcomer(newcomer, id.puzzle, at)

  @spoilers.expose_all([newcomer], id.puzzle, at)
  edit changed = @puzzles.get(id.puzzle) else panic("the test's puzzle was just found")
  changed.note_swap(id.number, Swap { leaver, newcomer, at })
  swapped = changed.tests[id.number]
  group = Assignment { test: id, version: swapped.version, members: swapped.members }
  proof group_costs_only_members(old self, self, [newcomer], id.puzzle)
  proof reserves_are_kept(old self, self, [newcomer], id.puzzle, (old self).hold_against(id.puzzle))
  proof swap_keeps_step(old self, self, id, Swap { leaver, newcomer, at })
  group
}

// The rule for a swap. It's written apart from the code above.
spec fn Hunt.may_swap(self, id: TestId, leaver: Str, newcomer: Str, at: Moment) -> Bool {
  if not @has_test(id) { return false }

  (puzzle, test) = (@puzzles[id.puzzle], @test_at(id))
  (puzzle.could_count(test) or puzzle.is_saved_by_swap(id.number, leaver, at))
    and at >= test.started
    and (every swap in test.swaps { at >= swap.at })
    and test.members.has(leaver)
    and @may_step_in(newcomer, id.puzzle, at)
}
