// The record of one test: who took it, what help they had and how it ended.

part test_record/marks

import bytes { Bytes }
import ./spoilers { Person }

// How a test ended.
pub type Outcome =
  // The group found the answer.
  | solved
  // The group tried, and didn't find it.
  | gave_up
  // The group found a mistake that has to be fixed.
  | broken
  // The test stopped for a reason that says nothing about the puzzle.
  | called_off

pub data Ending { outcome: Outcome, at: Moment }

// One person taking another's place in a test.
pub data Swap { leaver: Person, newcomer: Person, at: Moment }

// One group's attempt at one version of a puzzle.
pub data Test {
  version: Size,
  // The group as it is after its swaps.
  members: List<Person>,
  started: Moment,
  // The latest of its start, its progress and its hints.
  stuck_since: Moment,
  // When each hint was given. A report that's sent twice is only one hint.
  hints: Set<Moment> = Set(),
  // There's none while the test is running.
  ending: Ending? = none,
  // Oldest first.
  swaps: List<Swap> = [],
  // When each member first learned too much, apart from by taking this test or after leaving it.
  marks: Map<Person, Moment> = Map(),
  // Only an older save fills this. It doesn't say whose it is, so it stands whoever comes or goes.
  unnamed_mark: Moment? = none,
}

pub Test is Bytes { unnamed_mark as "spoiled_at" }

// Whether `person` has been a member, however briefly.
pub fn Test.has_had(self, person: Str) -> Bool {
  @members.has(person) or @swaps.any(swap => swap.leaver == person)
}

pub fn Test.is_running(self) -> Bool { @ending is none }

pub fn Test.ended_as(self, outcome: Outcome) -> Bool {
  @ending is some(ending) and ending.outcome == outcome
}

// Whether the group had already solved the puzzle or found a mistake, when its test was stopped.
pub fn Test.gives_way_to(self, late: Ending) -> Bool {
  ending = @ending else return false
  ending.outcome is :called_off | :gave_up
    and late.outcome is :solved | :broken
    and @started <= late.at <= ending.at
}

// A hint or a spoiler that comes once the test is over does it no harm.
fn Test.is_over_before(self, at: Moment) -> Bool { @ending is some(ending) and ending.at < at }

// Whether `person` stepped in after the test had ended, as they can if its result is reported late.
fn Test.ended_without(self, person: Str) -> Bool {
  @swaps.any(swap => swap.newcomer == person and @is_over_before(swap.at))
}

pub fn Test.is_hinted(self) -> Bool {
  claim result == if @ending is some(ending) { @was_hinted_by(ending.at) } else { @hints.size > 0 }

  @hints.any(at => not @is_over_before(at))
}

pub fn Test.is_clean_solve(self) -> Bool {
  @ended_as(:solved) and not @is_hinted() and not @is_spoiled()
}

// A setback suggests that the draft is too hard.
pub fn Test.is_setback(self) -> Bool {
  @ended_as(:gave_up) or (@ended_as(:solved) and @is_hinted())
}

// A hinted group is in for a setback, whether it goes on to solve the puzzle or gives up.
pub fn Test.is_setback_to_come(self) -> Bool { @is_running() and @is_hinted() }

// The rest of this file is rules for the claims. They're written apart from the code above.

// The rule for which result stands. Nothing replaces a solve or a mistake.
pub spec fn Test.may_end_as(self, ending: Ending) -> Bool {
  was = @ending else return true
  was.outcome is :called_off | :gave_up
    and ending.outcome is :solved | :broken
    and ending.at <= was.at
}

pub spec fn Test.was_hinted_by(self, time: Moment) -> Bool {
  any at in @hints { at <= time }
}

// Whether `person` is or was a member, and hadn't left before `at`.
pub spec fn Test.keeps_until(self, person: Str, at: Moment) -> Bool {
  @members.has(person) or any swap in @swaps { swap.leaver == person and swap.at >= at }
}

pub spec fn Test.steps_in_after(self, person: Str, time: Moment) -> Bool {
  any swap in @swaps { swap.newcomer == person and time < swap.at }
}

// Whether this test's group is that of `earlier`, apart from swaps that it has had since.
pub spec fn Test.has_group_of(self, earlier: Test) -> Bool {
  if @swaps == earlier.swaps { return @members == earlier.members }

  earlier.ending is none
    and @swaps.size > earlier.swaps.size
    and @swaps[..earlier.swaps.size] == earlier.swaps
    and @members.size == earlier.members.size
    and every person in earlier.members { @has_had(person) }
}

pub spec fn Test.is_swapped_from(self, was: Test, swap: Swap) -> Bool {
  identical(self, Test { ..was, members: @members, swaps: @swaps, marks: @marks })
    and @swaps == was.swaps + [swap]
    and (every person: Person {
      has_left = person == swap.leaver and not was.has_mark(person, swap.at)
      @marks.get(person) == if has_left { none } else { was.marks.get(person) }
    })
    and @members.size == was.members.size
    and every place, member in was.members {
      @members[place] == if member == swap.leaver { swap.newcomer } else { member }
    }
}
