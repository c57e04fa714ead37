// Lets someone step in for a member who drops out of a running test.
part of fresheyes

// Puts `newcomer` in `leaver`'s place in a running test, and returns the group as it now is. The
// newcomer counts as having seen the puzzle from `at`. The leaver is no longer busy, and what they
// learn after `at` does the test no harm. A swap isn't progress, so it doesn't put off a hint.
// It's refused if `form_group` couldn't use the newcomer either, even for an earmark or a reserve.
export fn Hunt.swap(edit self, id: TestId, leaver: Str, newcomer: Str, at: Moment) -> Assignment
    fails Problem {
  puzzle = @puzzles.get(id.puzzle) else fail :unknown_test(id)
  test = puzzle.tests.get(id.number) else fail :unknown_test(id)
  if not test.is_running() { fail :already_finished(id) }
  if puzzle.advice(test, at) is :call_off { fail :should_be_called_off(id) }
  if at < test.started or test.swaps.any(swap => at < swap.at) { fail :swap_too_early(id) }
  if not test.members.has(leaver) { fail :not_a_member(leaver) }
  @check_newcomer(newcomer, id.puzzle, puzzle.policy, at)

  @spoilers.expose_all([newcomer], id.puzzle, at)
  edit changed = @puzzles.get(id.puzzle) else panic("the test's puzzle was just found")
  changed.note_swap(id.number, Swap { leaver, newcomer, at })
  swapped = changed.tests[id.number]
  Assignment { test: id, version: swapped.version, members: swapped.members }
}

// Fails unless `person` may join a test of the puzzle called `name`.
fn Hunt.check_newcomer(self, person: Str, name: Str, policy: Policy, at: Moment) fails Problem {
  availability = @volunteers.get(person) else fail :not_a_volunteer(person)
  if not @spoilers.is_fresh(person, name) { fail :not_fresh(Earmark { person, puzzle: name }) }
  if @busy_people().has(person) { fail :busy(person) }
  if not availability.lasts_a_session(policy, at) { fail :not_free(person) }

  active = @find_active(@earmarks)
  kept = active.all.first_where(other => {
    other.person == person and other.puzzle != name and @spoilers.are_related(other.puzzle, name)
  })

  if kept is some(other) { fail :earmarked_elsewhere(other) }

  // The editors chose this person, so a final's test goes straight to the others' spare groups.
  hold: Hold = if @spoilers.is_final(name) { :minimum } else { :in_full }
  for quota in @quotas(name, active, @needs(active), hold) {
    if quota.spare == 0 and @is_usable(person, quota.final, active) {
      fail :held_back_for(quota.final)
    }
  }
}
