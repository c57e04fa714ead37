const noon = Moment.from_seconds(1_800_000_000)

fn drafted(policy: Policy = Policy {}) -> Puzzle {
  var puzzle = Puzzle.new(policy)
  puzzle.submit_draft()
  puzzle
}

// Starts a test by someone new at noon, and returns its number.
fn Puzzle.start(edit self) -> Size {
  number = @tests.size
  testers = @tests.flat_map(test => test.members)
  var person = "solver {number}"
  while testers.has(person) { person += "'" }

  @start_test([person], noon)
  number
}

fn Puzzle.finish(edit self, number: Size, outcome: Outcome) -> Verdict {
  @finish_test(number, Ending { outcome, at: noon + 1h })
  @verdict()
}

fn Puzzle.run(edit self, outcome: Outcome) -> Verdict {
  number = @start()
  @finish(number, outcome)
}

test "a draft passes at its last required solve" {
  var puzzle = Puzzle.new(Policy {})
  expect puzzle.verdict() == :needs_draft
  puzzle.submit_draft()
  expect puzzle.verdict() == :needs_test

  first = puzzle.start()
  expect puzzle.verdict() == :being_tested
  expect puzzle.finish(first, :solved) == :needs_test
  expect puzzle.run(:solved) == :passed
}

test "one setback calls for another test, and a second for a revision" {
  var puzzle = drafted()
  expect puzzle.run(:gave_up) == :needs_test
  expect puzzle.run(:called_off) == :needs_test
  expect puzzle.run(:gave_up) == :needs_revision

  puzzle.submit_draft()
  expect puzzle.run(:gave_up) == :needs_test
}

test "a mistake calls for a revision, however many groups solved the draft" {
  var puzzle = drafted(Policy { required_solves: 1 })
  expect puzzle.run(:solved) == :passed
  expect puzzle.run(:broken) == :needs_revision

  puzzle.submit_draft()
  expect puzzle.verdict() == :needs_test
}

test "solves of an earlier version don't count, even if they end after the revision" {
  var puzzle = drafted()
  expect puzzle.run(:solved) == :needs_test
  slow = puzzle.start()

  puzzle.submit_draft()
  expect puzzle.verdict() == :needs_test
  expect puzzle.finish(slow, :solved) == :needs_test
  expect puzzle.run(:solved) == :needs_test
  expect puzzle.run(:solved) == :passed
}

test "a draft that has passed needs another test if more is asked of it" {
  var puzzle = drafted(Policy { required_solves: 1 })
  expect puzzle.run(:solved) == :passed
  puzzle.set_policy(Policy { required_solves: 2 })
  expect puzzle.verdict() == :needs_test
}

test "a hinted solve is a setback, and not a step toward passing" {
  var puzzle = drafted(Policy { required_solves: 1 })
  for verdict in [Verdict.needs_test, :needs_revision] {
    number = puzzle.start()
    puzzle.note_hint(number, noon + 20m)
    expect puzzle.finish(number, :solved) == verdict
  }
}
