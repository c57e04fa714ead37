import ../tests/helpers { noon }
import ./test_record { Outcome }

fn drafted(policy: Policy = Policy {}) -> Puzzle {
  var puzzle = Puzzle.new(policy)
  puzzle.submit_draft()
  puzzle
}

// Starts a test by someone new at noon, and returns its number.
fn Puzzle.start(edit self) -> Size {
  number = @tests.size
  var person = "solver {number}"
  while @tests.any(test => test.has_had(person)) { person += "'" }

  @start_test([person], noon)
  number
}

fn Puzzle.finish(edit self, number: Size, outcome: Outcome) -> Verdict {
  @finish_test(number, Ending { outcome, at: noon + 1h })
  @verdict()
}

fn Puzzle.run(edit self, outcome: Outcome) -> Verdict {
  number = @start()
  @finish(number, outcome)
}

test "a draft passes at its last required solve" {
  var puzzle = Puzzle.new(Policy {})
  expect puzzle.verdict() == :needs_draft
  puzzle.submit_draft()
  expect puzzle.verdict() == :needs_test

  first = puzzle.start()
  expect puzzle.verdict() == :being_tested
  expect puzzle.finish(first, :solved) == :needs_test
  expect puzzle.run(:solved) == :passed
}

test "one setback calls for another test, and a second for a revision" {
  var puzzle = drafted()
  expect puzzle.run(:gave_up) == :needs_test
  expect puzzle.run(:called_off) == :needs_test
  expect puzzle.run(:gave_up) == :needs_revision

  puzzle.submit_draft()
  expect puzzle.run(:gave_up) == :needs_test
}

test "a mistake calls for a revision, however many groups solved the draft" {
  var puzzle = drafted(Policy { required_solves: 1 })
  expect puzzle.run(:solved) == :passed
  expect puzzle.run(:broken) == :needs_revision

  puzzle.submit_draft()
  expect puzzle.verdict() == :needs_test
}

test "solves of an earlier version don't count, even if they end after the revision" {
  var puzzle = drafted()
  expect puzzle.run(:solved) == :needs_test
  slow = puzzle.start()

  puzzle.submit_draft()
  expect puzzle.verdict() == :needs_test
  expect puzzle.finish(slow, :solved) == :needs_test
  expect puzzle.run(:solved) == :needs_test
  expect puzzle.run(:solved) == :passed
}

test "a draft that has passed needs another test if more is asked of it" {
  var puzzle = drafted(Policy { required_solves: 1 })
  expect puzzle.run(:solved) == :passed
  puzzle.set_policy(Policy { required_solves: 2 })
  expect puzzle.verdict() == :needs_test
}

test "a hinted solve is a setback, and not a step toward passing" {
  var puzzle = drafted(Policy { required_solves: 1 })
  for verdict in [Verdict.needs_test, :needs_revision] {
    number = puzzle.start()
    puzzle.note_hint(number, noon + 20m)
    expect puzzle.finish(number, :solved) == verdict
  }
}

test "a swap changes who can spoil a test, and until when" {
  (person, seen_at, verdict) = each(
    ("solver 0", noon + 9m, Verdict.needs_test),
    ("solver 0", noon + 10m, Verdict.needs_test),
    ("solver 0", noon + 10m + 1s, Verdict.passed),
    ("ann", noon + 5m, Verdict.needs_test),
    ("ann", noon + 1h, Verdict.needs_test),
    ("ann", noon + 1h + 1s, Verdict.passed),
  )

  var puzzle = drafted(Policy { required_solves: 1 })
  number = puzzle.start()
  puzzle.note_swap(number, Swap { leaver: "solver 0", newcomer: "ann", at: noon + 10m })
  expect puzzle.tests[number].members == ["ann"]
  puzzle.note_spoiler(person, seen_at)
  expect puzzle.finish(number, :solved) == verdict
}

// Something that happens to a puzzle. A report is about one of its three latest tests.
type Event = revise | withdraw | hint(Age) | spoil(Age) | end(Age, Outcome)
type Age = Int where 0 <= it < 3

fn Puzzle.apply(edit self, event: Event) {
  latest = @tests.size - 1
  match event {
    :revise => @submit_draft()
    :withdraw => @withdraw()
    :hint(age) if age <= latest => @note_hint(latest - age, noon)
    :spoil(age) if age <= latest => @note_spoiler(@tests[latest - age].members[0], noon)
    :end(age, outcome) if age <= latest and @tests[latest - age].is_running() =>
      _ = @finish(latest - age, outcome)
    else => {}
  }
}

// Whether the verdict could still depend on how a test ends. The editors may yet ask less of the
// draft, so this asks as little as it can.
fn Puzzle.turns_on(self, number: Size) -> Bool {
  verdicts = Outcome.all.map(outcome => {
    var ended = copy self
    ended.set_policy(Policy { required_solves: 1, setbacks_before_revision: u16.max_value() })
    ended.finish(number, outcome)
  })

  verdicts.any(verdict => verdict != verdicts[0])
}

test "nobody is kept on a test whose result can't matter" (events: List<Event>) {
  var puzzle = drafted()
  for event in events {
    // As a service does, start a test whenever one is needed.
    if puzzle.verdict() is :needs_test { _ = puzzle.start() }
    puzzle.apply(event)
    for number, test in puzzle.tests {
      if test.is_running() and puzzle.advice(test, true, noon) is not :call_off {
        expect puzzle.turns_on(number)
      }
    }
  }
}
