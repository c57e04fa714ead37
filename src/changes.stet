// The terms in which claims say what a call changes, and what it leaves alone.
part of fresheyes

spec fn Hunt.has_test(self, id: TestId) -> Bool {
  @puzzles.get(id.puzzle) is some(puzzle) and id.number < puzzle.tests.size
}

spec fn Hunt.test_at(self, id: TestId) -> Test {
  require @has_test(id)

  @puzzles[id.puzzle].tests[id.number]
}

spec fn Hunt.keeps_other_puzzles(self, name: Str, earlier: Hunt) -> Bool {
  every other: PuzzleName {
    other == name or identical(@puzzles.get(other), earlier.puzzles.get(other))
  }
}

// Whether this is `earlier`, apart from the puzzle called `name`.
spec fn Hunt.changed_only(self, name: Str, earlier: Hunt) -> Bool {
  @keeps_other_puzzles(name, earlier)
    and identical(@volunteers, earlier.volunteers)
    and identical(@spoilers, earlier.spoilers)
}

// Whether this is `earlier`, with `test` in place of the test that `id` names.
spec fn Hunt.changed_test(self, id: TestId, test: Test, earlier: Hunt) -> Bool {
  earlier.puzzles.get(id.puzzle) is some(was)
    and id.number < was.tests.size
    and @puzzles.get(id.puzzle) is some(now)
    and now.is_made_of(
      was.policy,
      was.version,
      was.is_withdrawn,
      was.tests.with_item_at(id.number, test),
    )
    and @changed_only(id.puzzle, earlier)
}

// Whether this is `earlier`, after `members` began a test of the puzzle called `name`.
spec fn Hunt.started_test(
  self,
  members: List<Person>,
  name: Str,
  at: Moment,
  earlier: Hunt,
) -> Bool {
  was = earlier.puzzles.get(name) else return false
  test = Test { version: was.version, members, started: at, stuck_since: at }
  @puzzles.get(name) is some(now)
    and now.is_made_of(was.policy, was.version, was.is_withdrawn, was.tests + [test])
    and @keeps_other_puzzles(name, earlier)
    and identical(@volunteers, earlier.volunteers)
    and @spoilers.adds_sightings(earlier.spoilers, members, name, at)
}

// Whether this is `earlier`, after `swap` in the test that `id` names.
spec fn Hunt.made_swap(self, id: TestId, swap: Swap, earlier: Hunt) -> Bool {
  earlier.puzzles.get(id.puzzle) is some(was)
    and @puzzles.get(id.puzzle) is some(now)
    and now.is_swapped_from(was, id.number, swap)
    and @keeps_other_puzzles(id.puzzle, earlier)
    and identical(@volunteers, earlier.volunteers)
    and @spoilers.adds_sightings(earlier.spoilers, [swap.newcomer], id.puzzle, swap.at)
}

// Whether this is `earlier`, apart from when `person` can test, and its earmarks.
spec fn Hunt.changed_only_volunteer(self, person: Str, earlier: Hunt) -> Bool {
  identical(@puzzles, earlier.puzzles)
    and identical(@spoilers, earlier.spoilers)
    and every other: Person {
      other == person or @volunteers.get(other) == earlier.volunteers.get(other)
    }
}

// Whether this is `earlier`, apart from its earmarks.
spec fn Hunt.changed_only_earmarks(self, earlier: Hunt) -> Bool {
  identical(@puzzles, earlier.puzzles)
    and identical(@volunteers, earlier.volunteers)
    and identical(@spoilers, earlier.spoilers)
}
