// Lets someone step in for a member who drops out of a running test.
part of fresheyes

// Puts `newcomer` in `leaver`'s place in a running test, and returns the group as it now is. The
// newcomer counts as having seen the puzzle from `at`. The leaver is no longer busy, and what they
// learn after `at` does the test no harm, even if it has been reported already, unless a later test
// of the puzzle has started. A swap isn't progress, so it doesn't put off a hint. Earmarks and
// reserves apply to the newcomer, as they do to a new group.
export fn Hunt.swap(edit self, id: TestId, leaver: Str, newcomer: Str, at: Moment) -> Assignment
    fails Problem {
  claim succeeds == (old self).may_swap(id, leaver, newcomer, at)
  claim if succeeds { @made_swap(id, Swap { leaver, newcomer, at }, old self) }
  claim if succeeds {
    test = @test_at(id)
    result.test == id and result.version == test.version and result.members == test.members
  }

  // Nobody is spent on a test that can't count.
  claim if succeeds { @puzzles[id.puzzle].could_count(@test_at(id)) }

  // The group is as large as it was, and neither person is fresh for its puzzle.
  claim if succeeds {
    result.members.size == (old self).test_at(id).members.size
      and result.members.has(newcomer)
      and not result.members.has(leaver)
      and @spoilers.knows_too_much(leaver, id.puzzle)
      and @spoilers.knows_too_much(newcomer, id.puzzle)
  }

  // The newcomer is in no other running test.
  claim if succeeds {
    every name, puzzle in @puzzles {
      every number, test in puzzle.tests {
        if test.ending is none and test.members.has(newcomer) {
          name == id.puzzle and number == id.number
        }
      }
    }
  }

  claim if succeeds { @keeps_earmarks(id.puzzle, old self) }
  claim if succeeds {
    @keeps_reserves(id.puzzle, old self) and @keeps_room(id.puzzle, old self)
  }

  puzzle = @puzzles.get(id.puzzle) else fail :unknown_test(id)
  test = puzzle.tests.get(id.number) else fail :unknown_test(id)
  if not test.is_running() { fail :already_finished(id) }
  if not puzzle.is_live_without(id.number, leaver, at) { fail :should_be_called_off(id) }
  if at < test.started or test.swaps.any(swap => at < swap.at) { fail :swap_too_early(id) }
  if not test.members.has(leaver) { fail :not_a_member(leaver) }
  @check_newcomer(newcomer, id.puzzle, at)

  @spoilers.expose_all([newcomer], id.puzzle, at)
  edit changed = @puzzles.get(id.puzzle) else panic("the test's puzzle was just found")
  changed.note_swap(id.number, Swap { leaver, newcomer, at })
  swapped = changed.tests[id.number]
  group = Assignment { test: id, version: swapped.version, members: swapped.members }
  proof group_costs_only_members(old self, self, [newcomer], id.puzzle)
  proof reserves_are_kept(old self, self, [newcomer], id.puzzle, (old self).hold_against(id.puzzle))
  proof swap_keeps_step(old self, self, id, Swap { leaver, newcomer, at })
  group
}

// The rule for a swap, written apart from the code that decides.
spec fn Hunt.may_swap(self, id: TestId, leaver: Str, newcomer: Str, at: Moment) -> Bool {
  if not @has_test(id) { return false }

  (puzzle, test) = (@puzzles[id.puzzle], @test_at(id))
  (puzzle.could_count(test) or puzzle.is_saved_by_swap(id.number, leaver, at))
    and at >= test.started
    and (every swap in test.swaps { at >= swap.at })
    and test.members.has(leaver)
    and @may_step_in(newcomer, id.puzzle, at)
}

spec fn Hunt.may_step_in(self, person: Str, name: Str, at: Moment) -> Bool {
  @may_join(person, name, at) and @takes_only_surplus([person], name, @hold_against(name))
}

// Fails unless `person` may join a test of the puzzle called `name`.
fn Hunt.check_newcomer(self, person: Str, name: Str, at: Moment) fails Problem {
  require @puzzles.has(name)
  claim succeeds == @may_step_in(person, name, at)

  availability = @volunteers.get(person) else fail :not_a_volunteer(person)
  if not @spoilers.is_fresh(person, name) { fail :not_fresh(Earmark { person, puzzle: name }) }
  if @busy_people().has(person) { fail :busy(person) }
  if not availability.lasts_a_session(@puzzles[name].policy, at) { fail :not_free(person) }

  active = @find_active(@earmarks)
  @check_earmarks(person, name, active)

  // The editors chose this person, so a final's test goes straight to the others' spare groups.
  hold: Hold = if @spoilers.is_final(name) { :minimum } else { :in_full }
  for quota in @quotas(name, active, @needs(active), hold) {
    if quota.surplus == 0 and @is_usable(person, quota.final, active) {
      fail :held_back_for(quota.final)
    }
  }
}
