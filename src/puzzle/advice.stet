// Says what to do about a running test.
part of puzzle

// What to do about a running test.
pub type Advice =
  | carry_on
  // The group is stuck.
  | give_hint
  // The group is stuck, and has had all its hints.
  | give_up
  // The test can no longer count, or its group is stuck and has no volunteer left in it.
  | call_off

// `has_volunteer` says whether any of the test's present members is still a volunteer.
pub fn Puzzle.advice(self, test: Test, has_volunteer: Bool, now: Moment) -> Advice {
  claim @calls_for(result, test, has_volunteer, now)

  // A stuck group is never left to sit.
  claim if now - test.stuck_since >= 1m * @policy.stuck_minutes { result is not :carry_on }

  if not @is_live(test) { return :call_off }
  if now - test.stuck_since < 1m * @policy.stuck_minutes { return :carry_on }
  if not has_volunteer { return :call_off }
  if test.hints.size < @policy.max_hints { :give_hint } else { :give_up }
}

// The rest of this file is rules for the claims. They're written apart from the code above.

// Whether this is the right advice for a running test.
pub spec fn Puzzle.calls_for(
  self,
  advice: Advice,
  test: Test,
  has_volunteer: Bool,
  now: Moment,
) -> Bool {
  is_stuck = now - test.stuck_since >= 1m * @policy.stuck_minutes
  has_hints_left = test.hints.size < @policy.max_hints
  match advice {
    :call_off => not @could_count(test) or (is_stuck and not has_volunteer)
    :carry_on => @could_count(test) and not is_stuck
    :give_hint => @could_count(test) and is_stuck and has_volunteer and has_hints_left
    :give_up => @could_count(test) and is_stuck and has_volunteer and not has_hints_left
  }
}
