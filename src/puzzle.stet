// Records one puzzle's drafts and tests. Its parts say what should happen to it next.

part puzzle/advice
part puzzle/changes
part puzzle/needs
part puzzle/swaps
part puzzle/verdicts

import bytes { Bytes }
import ../proofs/verdicts { verdicts_agree }
import ./policy { Policy }
import ./spoilers { Person }
import ./test_record { Ending, Swap, Test }

pub type Puzzle {
  pub readonly policy: Policy,
  // Drafts are numbered from 1, so this is 0 until there is one.
  pub readonly version: Size = 0,
  pub readonly tests: List<Test> = [],
  pub readonly is_withdrawn: Bool = false,
}
  // No two groups have a member in common, even if they tested different versions or the member
  // left.
  // allow(slow-guard): each test of a puzzle uses up a group of people, so there are few.
  claim every i, test in @tests {
    every j, other in @tests {
      i == j
        or ((every person in test.members { not other.has_had(person) })
          and every swap in test.swaps { not other.has_had(swap.leaver) })
    }
  }
  // No test is of a draft that's yet to come.
  claim every test in @tests { test.version <= @version }
  // Only the latest test can still count, so there are never two.
  // allow(slow-guard): there are few tests, as above.
  claim every i, test in @tests { i == @tests.size - 1 or not @could_count(test) }

pub Puzzle is Bytes

pub fn Puzzle.new(policy: Policy) -> Puzzle { Puzzle { policy } }

pub fn Puzzle.set_policy(edit self, policy: Policy) { @policy = policy }

pub fn Puzzle.submit_draft(edit self) {
  // A new draft inherits no solves.
  claim @clean_solves() == 0

  @version += 1
  @is_withdrawn = false
}

pub fn Puzzle.withdraw(edit self) { @is_withdrawn = true }

pub fn Puzzle.start_test(edit self, take members: List<Person>, now: Moment) {
  proved require every test in @tests {
    not @could_count(test) and every person in members { not test.has_had(person) }
  }

  @tests.push(Test { version: @version, members, started: now, stuck_since: now })
}

pub fn Puzzle.finish_test(edit self, number: Size, ending: Ending) {
  require number < @tests.size
  proved require @tests[number].may_end_as(ending)

  @tests[number].ending = ending
}

// Reports may arrive out of order, so an old one never turns the clock back.
pub fn Puzzle.note_progress(edit self, number: Size, at: Moment) {
  require number < @tests.size
  claim @tests[number].stuck_since >= at
  claim @tests[number].stuck_since >= (old @tests)[number].stuck_since

  if at > @tests[number].stuck_since { @tests[number].stuck_since = at }
}

pub fn Puzzle.note_hint(edit self, number: Size, at: Moment) {
  require number < @tests.size
  claim @tests[number].hints.has(at)
  claim if @tests[number].ending is some(ending) and at > ending.at {
    @verdict() == (old self).verdict()
  }

  @tests[number].hints.add(at)
  @note_progress(number, at)
  proof if @tests[number].ending is some(ending) and at > ending.at {
    verdicts_agree(old self, self)
  }
}

// Records that `person` has known too much about this puzzle since `at`.
pub fn Puzzle.note_spoiler(edit self, person: Str, at: Moment) {
  claim @marks_each_test_of(person, at)
  claim @tests.size == (old @tests).size and @includes(old self)
  claim @is_marked_from(old self, person, at)

  for edit test in @tests { test.mark(person, at) }
}

// Adds the members of this puzzle's running tests to `people`.
pub fn Puzzle.add_current_testers(self, edit people: Set<Person>) {
  claim every person: Person {
    people.has(person)
      == ((old people).has(person)
        or any test in @tests { test.ending is none and test.members.has(person) })
  }

  for test in @tests {
    if test.is_running() { people.extend(test.members) }
  }
}
