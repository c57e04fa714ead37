// One puzzle's drafts and tests, and what should happen to it next.
import bytes { Bytes }
import ./policy { Policy }
import ./spoilers { Person }
import ./test_record { Ending, Swap, Test }

// Where a puzzle stands, and so what to do about it next.
pub type Verdict = needs_draft | needs_test | being_tested | needs_revision | passed | withdrawn

// What to do about a running test.
pub type Advice =
  | carry_on
  // The group is stuck.
  | give_hint
  // The group is stuck, and has had all its hints.
  | give_up
  // The test can no longer count, or its group is stuck and has no volunteer left in it.
  | call_off

pub type Puzzle {
  pub readonly policy: Policy,
  // Drafts are numbered from 1, so this is 0 until there is one.
  pub readonly version: Size = 0,
  pub readonly tests: List<Test> = [],
  pub readonly is_withdrawn: Bool = false,
}
  // No two groups have a member in common, even if they tested different versions or the member
  // left.
  // allow(slow-guard): each test of a puzzle uses up a group of people, so there are few.
  claim every i, test in @tests {
    every j, other in @tests {
      i == j
        or ((every person in test.members { not other.has_had(person) })
          and every swap in test.swaps { not other.has_had(swap.leaver) })
    }
  }
  // No test is of a draft that's yet to come.
  claim every test in @tests { test.version <= @version }
  // Only the latest test can still count, so there are never two.
  // allow(slow-guard): there are few tests, as above.
  claim every i, test in @tests { i == @tests.size - 1 or not @could_count(test) }

// Whether every test that `earlier` had is still here, with its people, swaps, version and hints,
// with its result or one that may replace it, and with each mark from before its person left.
pub spec fn Puzzle.includes(self, earlier: Puzzle) -> Bool {
  @tests.size >= earlier.tests.size and every i, was in earlier.tests {
    @tests[i].has_group_of(was)
      and @tests[i].version == was.version
      and (@tests[i].ending == was.ending
        or (@tests[i].ending is some(ending) and was.may_end_as(ending)))
      and (every at in was.hints { @tests[i].hints.has(at) })
      and @tests[i].spoiled_at == was.spoiled_at
      and every person, at in was.marks {
        if @tests[i].keeps_until(person, at) { @tests[i].has_mark(person, at) }
      }
  }
}

// Whether the puzzle is made of just these parts.
pub spec fn Puzzle.is_made_of(
  self,
  policy: Policy,
  version: Int,
  is_withdrawn: Bool,
  tests: [Test],
) -> Bool {
  @policy == policy
    and @version == version
    and @is_withdrawn == is_withdrawn
    and identical(@tests, tests)
}

pub Puzzle is Bytes

pub fn Puzzle.new(policy: Policy) -> Puzzle { Puzzle { policy } }

pub fn Puzzle.set_policy(edit self, policy: Policy) { @policy = policy }

pub fn Puzzle.submit_draft(edit self) {
  // A new draft inherits no solves.
  claim @clean_solves() == 0

  @version += 1
  @is_withdrawn = false
}

pub fn Puzzle.withdraw(edit self) { @is_withdrawn = true }

pub fn Puzzle.start_test(edit self, take members: List<Person>, now: Moment) {
  proved require every test in @tests {
    not @could_count(test) and every person in members { not test.has_had(person) }
  }

  @tests.push(Test { version: @version, members, started: now, stuck_since: now })
}

pub fn Puzzle.note_swap(edit self, number: Size, take swap: Swap) {
  require number < @tests.size
  proved require number == @tests.size - 1
  proved require every test in @tests { not test.has_had(swap.newcomer) }
  proved require @tests[number].members.has(swap.leaver)
  proved require every past in @tests[number].swaps { swap.at >= past.at }
  claim @is_swapped_from(old self, number, swap)
  claim if (old @tests)[number].ending is none { @includes(old self) }
  claim if (old self).is_live_without(number, swap.leaver, swap.at) { @could_count(@tests[number]) }

  edit test = @tests[number]
  test.members =
    test.members.map(member => if member == swap.leaver { swap.newcomer } else { member })
  test.marks.retain((person, at) => person != swap.leaver or at <= swap.at)
  test.swaps.push(swap)
}

// Whether this is `earlier`, apart from `swap` in one of its tests.
pub spec fn Puzzle.is_swapped_from(self, earlier: Puzzle, number: Size, swap: Swap) -> Bool {
  was = earlier.tests.get(number) else return false
  test = @tests.get(number) else return false
  test.is_swapped_from(was, swap)
    and @is_made_of(
      earlier.policy,
      earlier.version,
      earlier.is_withdrawn,
      earlier.tests.with_item_at(number, test),
    )
}

pub fn Puzzle.finish_test(edit self, number: Size, ending: Ending) {
  require number < @tests.size
  proved require @tests[number].may_end_as(ending)

  @tests[number].ending = ending
}

// Reports may arrive out of order, so an old one never turns the clock back.
pub fn Puzzle.note_progress(edit self, number: Size, at: Moment) {
  require number < @tests.size
  claim @tests[number].stuck_since >= at
  claim @tests[number].stuck_since >= (old @tests)[number].stuck_since

  if at > @tests[number].stuck_since { @tests[number].stuck_since = at }
}

pub fn Puzzle.note_hint(edit self, number: Size, at: Moment) {
  require number < @tests.size
  claim @tests[number].hints.has(at)
  claim if @tests[number].ending is some(ending) and at > ending.at {
    @verdict() == (old self).verdict()
  }

  @tests[number].hints.add(at)
  @note_progress(number, at)
  proof if @tests[number].ending is some(ending) and at > ending.at {
    verdicts_agree(old self, self)
  }
}

// A verdict goes only by the hints that came before each test ended.
proof fn verdicts_agree(earlier: Puzzle, later: Puzzle) {
  require later.is_made_of(earlier.policy, earlier.version, earlier.is_withdrawn, later.tests)
  require later.tests.size == earlier.tests.size
  require every i, was in earlier.tests {
    test = later.tests[i]
    identical(test, Test { ..was, hints: test.hints, stuck_since: test.stuck_since })
      and if was.ending is some(ending) {
        test.was_hinted_by(ending.at) == was.was_hinted_by(ending.at)
      }
  }

  claim later.verdict() == earlier.verdict()

  prove later.solve_count() == earlier.solve_count()
}

// Records that `person` has known too much about this puzzle since `at`.
pub fn Puzzle.note_spoiler(edit self, person: Str, at: Moment) {
  claim @is_spoiled_by(person, at)
  claim @tests.size == (old @tests).size and @includes(old self)
  claim @is_marked_from(old self, person, at)

  for edit test in @tests {
    // What someone learns after leaving does the test no harm.
    left_later = test.swaps.any(swap => swap.leaver == person and at <= swap.at)
    if test.members.has(person) or left_later {
      test.marks[person] = min(test.marks.get(person) else at, at)
    }
  }
}

// Whether each test that `person` took, and hadn't left, has their mark from `at` or earlier.
pub spec fn Puzzle.is_spoiled_by(self, person: Str, at: Moment) -> Bool {
  every test in @tests {
    if test.keeps_until(person, at) { test.has_mark(person, at) }
  }
}

// Whether this is `earlier`, apart from its tests' marks.
pub spec fn Puzzle.changed_only_marks(self, earlier: Puzzle) -> Bool {
  @policy == earlier.policy
    and @version == earlier.version
    and @is_withdrawn == earlier.is_withdrawn
    and @tests.size == earlier.tests.size
    and every i, was in earlier.tests {
      identical(@tests[i], Test { ..was, marks: @tests[i].marks })
    }
}

// Whether this is `earlier`, with `person` marked from `at` in just the tests that they took, and
// hadn't left.
pub spec fn Puzzle.is_marked_from(self, earlier: Puzzle, person: Str, at: Moment) -> Bool {
  @changed_only_marks(earlier) and every i, was in earlier.tests {
    every who: Person {
      if who == person and was.keeps_until(person, at) {
        @tests[i].marks.get(who) == min(was.marks.get(who) else at, at)
      } else {
        @tests[i].marks.get(who) == was.marks.get(who)
      }
    }
  }
}

// Adds the members of this puzzle's running tests to `people`.
pub fn Puzzle.add_current_testers(self, edit people: Set<Person>) {
  claim every person: Person {
    people.has(person)
      == ((old people).has(person)
        or any test in @tests { test.ending is none and test.members.has(person) })
  }

  for test in @tests {
    if test.is_running() { people.extend(test.members) }
  }
}

// Whether a group has found a mistake in the current draft, which can then never pass.
fn Puzzle.is_broken(self) -> Bool {
  @tests.any(test => test.version == @version and test.ended_as(:broken))
}

// Whether a test is running, and is of a draft that could still pass.
fn Puzzle.is_wanted(self, test: Test) -> Bool {
  test.is_running() and test.version == @version and not @is_withdrawn and not @is_broken()
}

// Whether a test's result could still matter.
fn Puzzle.is_live(self, test: Test) -> Bool { @is_wanted(test) and not test.is_spoiled() }

// Whether a test would be live, if `leaver` left it at this time. One that a later test has taken
// over from stays as it is, or the puzzle would have two.
pub fn Puzzle.is_live_without(self, number: Size, leaver: Str, at: Moment) -> Bool {
  require number < @tests.size
  claim result == (@could_count(@tests[number]) or @is_saved_by_swap(number, leaver, at))

  test = @tests[number]
  number == @tests.size - 1
    and @is_wanted(test)
    and test.spoiled_at is none
    and test.marks.all((person, since) => person == leaver and since > at)
}

// The rule for hints, written apart from the code that decides it.
pub spec fn Puzzle.calls_for(
  self,
  advice: Advice,
  test: Test,
  has_volunteer: Bool,
  now: Moment,
) -> Bool {
  is_stuck = now - test.stuck_since >= 1m * @policy.stuck_minutes
  has_hints_left = test.hints.size < @policy.max_hints
  match advice {
    :call_off => not @could_count(test) or (is_stuck and not has_volunteer)
    :carry_on => @could_count(test) and not is_stuck
    :give_hint => @could_count(test) and is_stuck and has_volunteer and has_hints_left
    :give_up => @could_count(test) and is_stuck and has_volunteer and not has_hints_left
  }
}

pub spec fn Puzzle.could_count(self, test: Test) -> Bool {
  @could_count_if_unmarked(test) and test.marks.size == 0
}

// Whether a test's only harm is what `leaver` saw after this time, and no later test has started.
pub spec fn Puzzle.is_saved_by_swap(self, number: Size, leaver: Str, at: Moment) -> Bool {
  test = @tests.get(number) else return false
  @could_count_if_unmarked(test)
    and (every person, since in test.marks { person == leaver and since > at })
    and number == @tests.size - 1
}

spec fn Puzzle.could_count_if_unmarked(self, test: Test) -> Bool {
  test.ending is none
    and test.spoiled_at is none
    and test.version == @version
    and not @is_withdrawn
    and not @has_mistake()
}

// `has_volunteer` says whether any of the test's present members is still a volunteer.
pub fn Puzzle.advice(self, test: Test, has_volunteer: Bool, now: Moment) -> Advice {
  claim @calls_for(result, test, has_volunteer, now)

  // A stuck group is never left to sit.
  claim if now - test.stuck_since >= 1m * @policy.stuck_minutes { result is not :carry_on }

  if not @is_live(test) { return :call_off }
  if now - test.stuck_since < 1m * @policy.stuck_minutes { return :carry_on }
  if not has_volunteer { return :call_off }
  if test.hints.size < @policy.max_hints { :give_hint } else { :give_up }
}

pub fn Puzzle.clean_solves(self) -> Int {
  @tests.count(test => test.version == @version and test.is_clean_solve())
}

// The spec's rule for passing. It and the rules below are written apart from the code that decides.
pub spec fn Puzzle.has_required_solves(self) -> Bool { @solve_count() >= @policy.required_solves }

spec fn Puzzle.solve_count(self) -> Int {
  @tests.count(test => {
    test.version == @version
      and test.ending is some(ending)
      and ending.outcome is :solved
      and not test.was_hinted_by(ending.at)
      and not test.is_marked_by(ending.at)
  })
}

spec fn Puzzle.has_mistake(self) -> Bool {
  any test in @tests {
    test.version == @version and test.ending is some(ending) and ending.outcome is :broken
  }
}

spec fn Puzzle.is_sent_back(self) -> Bool {
  setbacks = @tests.count(test => {
    test.version == @version
      and test.ending is some(ending)
      and (ending.outcome is :gave_up
        or (ending.outcome is :solved and test.was_hinted_by(ending.at)))
  })

  @has_mistake() or (setbacks >= @policy.setbacks_before_revision and not @has_required_solves())
}

spec fn Puzzle.has_test_under_way(self) -> Bool {
  any test in @tests { @could_count(test) }
}

spec fn Puzzle.has_solve_under_way(self) -> Bool {
  any test in @tests { @could_count(test) and test.hints.size == 0 }
}

// The setbacks that the draft will have had, once its hinted groups have finished.
spec fn Puzzle.setbacks_in_sight(self) -> Int {
  @tests.count(test => {
    test.version == @version and match test.ending {
      some(ending) =>
        ending.outcome is :gave_up or (ending.outcome is :solved and test.was_hinted_by(ending.at))
      none => test.hints.size > 0
    }
  })
}

// How many people it takes for the solves that are neither made nor under way, and the spare
// groups.
pub spec fn Puzzle.need(self) -> Int {
  groups = @policy.required_solves + @policy.spare_groups
  if @is_withdrawn { return 0 }
  if @version == 0 or @has_mistake() { return groups * @policy.group_size }
  if @has_required_solves() { return 0 }
  if @setbacks_in_sight() >= @policy.setbacks_before_revision { return groups * @policy.group_size }
  (groups - @solve_count() - Int(@has_solve_under_way())) * @policy.group_size
}

// How many people it takes for the clean solves that are still lacking, but no more than `need`.
pub spec fn Puzzle.minimum(self) -> Int {
  starts_again =
    @version == 0 or @has_mistake() or @setbacks_in_sight() >= @policy.setbacks_before_revision
  lacking = max(@policy.required_solves - if starts_again { 0 } else { @solve_count() }, 0)
  min(lacking * @policy.group_size, @need())
}

// A draft is tested by one group at a time, so that a flaw costs only one group's fresh eyes.
pub fn Puzzle.verdict(self) -> Verdict {
  spec has_draft = @version > 0 and not @is_withdrawn

  claim (result is :passed) == (has_draft and @has_required_solves() and not @has_mistake())
  claim (result is :needs_revision) == (has_draft and @is_sent_back())
  claim (result is :withdrawn) == @is_withdrawn
  claim (result is :needs_draft) == (@version == 0 and not @is_withdrawn)
  claim if result is :being_tested | :needs_test {
    (result is :being_tested) == @has_test_under_way()
  }

  if @is_withdrawn { return :withdrawn }
  if @version == 0 { return :needs_draft }
  if @is_broken() { return :needs_revision }
  if @clean_solves() >= @policy.required_solves { return :passed }

  setbacks = @tests.count(test => test.version == @version and test.is_setback())
  if setbacks >= @policy.setbacks_before_revision { return :needs_revision }

  if @tests.any(test => @is_live(test)) { :being_tested } else { :needs_test }
}

// How many more fresh people it takes to pass this puzzle, with its spare groups.
pub fn Puzzle.people_needed(self) -> Size {
  claim result == @need()

  // A puzzle that's waiting for a group is never said to need less than one.
  claim if @verdict() is :needs_draft | :needs_test | :needs_revision {
    result >= @policy.group_size
  }

  required = Int(@policy.required_solves)
  solves_to_start = match @verdict() {
    :passed | :withdrawn => return 0
    :needs_draft | :needs_revision => required
    :needs_test | :being_tested => required - @solves_to_count_on()
  }

  (solves_to_start + @policy.spare_groups) * @policy.group_size
}

// How many more fresh people it takes to pass this puzzle, without its spare groups. A running test
// may fail, so it only counts as far as `people_needed` already relies on it.
pub fn Puzzle.minimum_people(self) -> Size {
  claim result == @minimum()

  // While no group could be solving it, only the spare groups are left out.
  claim if @verdict() is :needs_draft | :needs_test | :needs_revision {
    result == @need() - @policy.spare_groups * @policy.group_size
  }

  solves = match @verdict() {
    :passed | :withdrawn => return 0
    :needs_draft | :needs_revision => 0
    :needs_test | :being_tested => if @is_going_back() { 0 } else { @clean_solves() }
  }

  min((@policy.required_solves - solves) * @policy.group_size, @people_needed())
}

// The draft's clean solves, and one more if a group could still make one. There are none to count
// on if a hinted group is about to have the draft sent back.
fn Puzzle.solves_to_count_on(self) -> Int {
  if @is_going_back() { return 0 }
  @clean_solves() + Int(@tests.any(test => @is_live(test) and not test.is_hinted()))
}

// Whether the draft will have had too many setbacks, once its hinted groups have finished.
fn Puzzle.is_going_back(self) -> Bool {
  setbacks = @tests.count(test => {
    test.version == @version and (test.is_setback() or test.is_setback_to_come())
  })

  setbacks >= @policy.setbacks_before_revision
}
