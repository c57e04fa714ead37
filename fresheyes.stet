// Assigns volunteer solvers to draft puzzles, and keeps track of who knows too much. The caller
// keeps the chat, the calendar and the clock, and reports what happens to a `Hunt`.

part src/changes
part src/earmarks
part src/groups
part src/joining
part src/marks
part src/reserves
part src/swaps
part proofs/earmarks
part proofs/marks
part proofs/reserves
part proofs/restarts

import bytes { Bytes }
import crc
import ./src/policy { Policy }
import ./src/puzzle { Advice, Puzzle, Verdict }
import ./src/spoilers { Person, PuzzleName, Spoilers }
import ./src/test_record { Ending, Outcome, Swap, Test }

// A panic would cost the caller its hunt.
must only panic explicitly

// When a volunteer can test.
pub type Availability =
  // They can start now, and stay until this time.
  | free_until(Moment)
  // They can't test now, but are expected back.
  | away

// Names one test of a puzzle. Each puzzle's tests are numbered from 0.
pub data TestId { puzzle: PuzzleName, number: Size }

// A group that's asked to test one version of a puzzle.
pub data Assignment { test: TestId, version: Size, members: List<Person> }

pub data RunningTest { group: Assignment, advice: Advice }

// Why a call was refused. A refused call changes nothing.
pub type Problem =
  | unknown_puzzle(PuzzleName)
  | duplicate_puzzle(PuzzleName)
  | unknown_test(TestId)
  | already_finished(TestId)
  | ends_before_start(TestId)
  | unreadable_save
  | not_a_volunteer(Person)
  | not_fresh(Earmark)
  // The person already has this active earmark, for a related puzzle.
  | earmarked_elsewhere(Earmark)
  | should_be_called_off(TestId)
  // The swap is dated before the test's start, or its last swap.
  | swap_too_early(TestId)
  | not_a_member(Person)
  // The person is in a running test.
  | busy(Person)
  | not_free(Person)
  // This final can't do without the newcomer.
  | held_back_for(PuzzleName)

TestId is Shown {
  fn text(self) -> Text { "test {@number} of {@puzzle}" }
}

Problem is Shown {
  fn text(self) -> Text {
    match self {
      :unknown_puzzle(name) => "there's no puzzle called {name}"
      :duplicate_puzzle(name) => "there's already a puzzle called {name}"
      :unknown_test(id) => "there's no {id}"
      :already_finished(id) => "{id} already has a result"
      :ends_before_start(id) => "{id} can't end before it started"
      :unreadable_save => "that isn't a saved hunt, or it's damaged"
      :not_a_volunteer(person) => "{person} isn't a volunteer"
      :not_fresh(earmark) => "{earmark.person} isn't fresh for {earmark.puzzle}"
      :earmarked_elsewhere(other) =>
        "{other.person} is earmarked for {other.puzzle}, which is a related puzzle"
      :should_be_called_off(id) => "{id} can no longer count, and should be called off"
      :swap_too_early(id) => "{id} can't have a swap before its start or its last swap"
      :not_a_member(person) => "{person} isn't a member of the group"
      :busy(person) => "{person} is in a running test"
      :not_free(person) => "{person} isn't free for a whole session"
      :held_back_for(final) => "the newcomer is held back for {final}"
    }
  }
}

// One hunt's puzzles, volunteers, tests and earmarks.
pub type Hunt {
  puzzles: Map<PuzzleName, Puzzle> = Map(),
  volunteers: Map<Person, Availability> = Map(),
  spoilers: Spoilers = Spoilers.new(),
  // Oldest first.
  earmarks: List<Earmark> = [],
}
  // Whoever has been put on a puzzle is known to have seen it, even if they left.
  claim every name, puzzle in @puzzles {
    every test in puzzle.tests {
      (every person in test.members { @spoilers.has_seen(person, name) })
        and every swap in test.swaps { @spoilers.has_seen(swap.leaver, name) }
    }
  }
  // No sighting and no link is ever forgotten, and no sighting is moved later.
  claim every method { @spoilers.includes((old self).spoilers) }
  // Nor is any test, swap, hint, solve or mistake.
  claim every method {
    every name, was in old @puzzles { @puzzles.get(name) is some(now) and now.includes(was) }
  }
  // The tests' marks keep up with who saw what. So do a new hunt's, and a restarted one's.
  claim every method {
    if (old self).is_in_step() { @is_in_step() }
  }
  // Only these three calls add or delete an earmark.
  claim every method except [earmark, release_earmark, remove_volunteer] {
    @earmarks == old @earmarks
  }
  // A refused call changes nothing.
  claim every method {
    if fails { identical(self, old self) }
  }

Hunt is Bytes { is_saved = true }

export fn Hunt.new() -> Hunt {
  claim result.puzzles.is_empty() and result.volunteers.is_empty() and result.is_in_step()
  claim result.earmarks.is_empty()
  claim every puzzle: PuzzleName {
    (every person: Person { not result.spoilers.has_seen(person, puzzle) })
      and every answer: PuzzleName { result.spoilers.shows(puzzle, answer) == (answer == puzzle) }
  }

  Hunt {}
}

// Returns the whole hunt, for you to store. Store it before you send a group its puzzle, or a crash
// could forget that they saw it.
export fn Hunt.save(self) -> List<u8> {
  claim @is_saved_in(result)

  // Without a checksum, one damaged letter in a name would make a spoiled person look fresh.
  var saved = bytes.encode(self)
  saved.put_le32(crc.crc32(0, saved))
  saved
}

// Reads back what `save` returned.
export fn Hunt.restore(saved: [u8]) -> Hunt fails Problem {
  claim every hunt: Hunt {
    if hunt.is_saved_in(saved) { succeeds and bytes.is_copy<Hunt>(result, hunt) }
  }

  body = saved.slice(0, saved.size - 4) else fail :unreadable_save
  if saved.le32(body.size) != crc.crc32(0, body) { fail :unreadable_save }
  bytes.try_decode<Hunt>(body) else fail :unreadable_save
}

spec fn Hunt.is_saved_in(self, saved: [u8]) -> Bool {
  saved.slice(0, saved.size - 4) is some(body)
    and bytes.spells(body, self)
    and saved.le32(body.size) == crc.crc32_of(0, body)
}

// Adds a puzzle, which needn't have a draft yet. Its authors will never be asked to test it.
export fn Hunt.add_puzzle(edit self, name: Str, authors: [Person], policy: Policy, now: Moment)
    fails Problem {
  claim fails == (old @puzzles).has(name)
  claim if succeeds { @puzzles[name].is_made_of(policy, 0, false, []) }
  claim if succeeds {
    @spoilers.adds_sightings((old self).spoilers, authors, name, now)
  }

  claim @keeps_other_puzzles(name, old self) and identical(@volunteers, old @volunteers)

  if @puzzles.has(name) { fail :duplicate_puzzle(name) }
  @puzzles[name] = Puzzle.new(policy)
  @spoilers.expose_all(authors, name, now)
}

// Records that `puzzle` uses the answer of `feeder`, or gives it away. From then on, whoever has
// seen either of them is spoiled for the other. The link may always have been there, so a test
// stops counting if a member had seen a puzzle that turns out to be related.
export fn Hunt.link(edit self, puzzle: Str, feeder: Str) fails Problem {
  claim succeeds == ((old @puzzles).has(puzzle) and (old @puzzles).has(feeder))
  claim if succeeds { @spoilers.shows(puzzle, feeder) }
  claim if succeeds { @spoilers.adds_link((old self).spoilers, puzzle, feeder) }
  claim if succeeds { are_rechecked(@puzzles, old @puzzles, @spoilers) }
  claim identical(@volunteers, old @volunteers)

  if not @puzzles.has(puzzle) { fail :unknown_puzzle(puzzle) }
  if not @puzzles.has(feeder) { fail :unknown_puzzle(feeder) }
  @spoilers.link(puzzle, feeder)
  recheck_tests(edit @puzzles, @spoilers)
  proof link_keeps_step(old self, self, puzzle, feeder)
}

// Changes how a puzzle is tested. The tests that it has had are judged by the new policy.
export fn Hunt.set_policy(edit self, puzzle: Str, policy: Policy) fails Problem {
  claim succeeds == (old @puzzles).has(puzzle)
  claim @changed_only(puzzle, old self)
  claim if succeeds {
    was = (old @puzzles)[puzzle]
    @puzzles[puzzle].is_made_of(policy, was.version, was.is_withdrawn, was.tests)
  }

  edit found = @puzzles.get(puzzle) else fail :unknown_puzzle(puzzle)
  found.set_policy(policy)
}

// Records a first draft or a revision, and returns its version, from 1. It starts with no solves.
export fn Hunt.submit_draft(edit self, puzzle: Str) -> Size fails Problem {
  claim if succeeds { @puzzles[puzzle].clean_solves() == 0 }
  claim succeeds == (old @puzzles).has(puzzle)
  claim @changed_only(puzzle, old self)
  claim if succeeds {
    was = (old @puzzles)[puzzle]
    result == was.version + 1 and @puzzles[puzzle].is_made_of(was.policy, result, false, was.tests)
  }

  edit found = @puzzles.get(puzzle) else fail :unknown_puzzle(puzzle)
  found.submit_draft()
  found.version
}

// Cuts a puzzle from the hunt, until it gets a new draft. Its spoilers and links still count.
export fn Hunt.withdraw(edit self, puzzle: Str) fails Problem {
  claim succeeds == (old @puzzles).has(puzzle)
  claim @changed_only(puzzle, old self)
  claim if succeeds {
    was = (old @puzzles)[puzzle]
    @puzzles[puzzle].is_made_of(was.policy, was.version, true, was.tests)
  }

  edit found = @puzzles.get(puzzle) else fail :unknown_puzzle(puzzle)
  found.withdraw()
}

// Says when someone can test, and makes them a volunteer if they weren't one.
export fn Hunt.set_availability(edit self, person: Str, availability: Availability) {
  claim @volunteers.get(person) == availability
  claim @changed_only_volunteer(person, old self)

  @volunteers[person] = availability
}

// Stops counting on someone, and deletes their earmarks. What they've seen is remembered, in case
// they come back.
export fn Hunt.remove_volunteer(edit self, person: Str) {
  claim not @volunteers.has(person)
  claim @earmarks == (old @earmarks).filter(earmark => earmark.person != person)
  claim @changed_only_volunteer(person, old self)

  @volunteers.retain((volunteer, _) => volunteer != person)
  @earmarks.retain(earmark => earmark.person != person)
}

// Records that someone saw a puzzle or its answer, outside a test. They needn't be a volunteer yet.
// If they have tested it or a related puzzle, that test stops counting, unless it ended or they
// left it before `seen_at`, or it ended before they stepped in. So a draft that had passed may need
// another test.
export fn Hunt.report_spoiler(edit self, person: Str, puzzle: Str, seen_at: Moment) fails Problem {
  claim succeeds == (old @puzzles).has(puzzle)
  claim if succeeds {
    @spoilers.adds_sightings((old self).spoilers, [person], puzzle, seen_at)
  }

  claim if succeeds {
    every name, tested in @puzzles {
      if @spoilers.share_an_answer(puzzle, name) { tested.marks_each_test_of(person, seen_at) }
    }
  }

  claim if succeeds {
    are_marked(@puzzles, old @puzzles, @spoilers, person, puzzle, seen_at)
  }

  claim identical(@volunteers, old @volunteers)

  if not @puzzles.has(puzzle) { fail :unknown_puzzle(puzzle) }
  @spoilers.expose(person, puzzle, seen_at)
  mark_related_tests(edit @puzzles, @spoilers, person, puzzle, seen_at)
  prove every name, was in old @puzzles {
    @puzzles.get(name) is some(now) and now.includes(was)
  } by {
    marking_forgets_nothing(was, @puzzles[name], person, seen_at)
  }

  proof spoiler_keeps_step(old self, self, person, puzzle, seen_at)
}

// Whether someone could still test a puzzle with fresh eyes.
export fn Hunt.is_fresh(self, person: Str, puzzle: Str) -> Bool fails Problem {
  claim succeeds == @puzzles.has(puzzle)
  claim if succeeds { result == not @spoilers.knows_too_much(person, puzzle) }

  if not @puzzles.has(puzzle) { fail :unknown_puzzle(puzzle) }
  @spoilers.is_fresh(person, puzzle)
}

// Says where a puzzle stands: whether it has passed, or needs a revision or another test.
export fn Hunt.verdict(self, puzzle: Str) -> Verdict fails Problem {
  claim succeeds == @puzzles.has(puzzle)
  claim if succeeds { result == @puzzles[puzzle].verdict() }
  claim if succeeds and result is :passed { @puzzles[puzzle].has_required_solves() }
  claim if succeeds and result is :passed and @is_in_step() { @has_fair_solves(puzzle) }

  found = @puzzles.get(puzzle) else fail :unknown_puzzle(puzzle)
  found.verdict()
}

// The spec's rule for passing, in terms of who saw what and when.
spec fn Hunt.has_fair_solves(self, name: Str) -> Bool {
  puzzle = @puzzles.get(name) else return false
  solves = puzzle.tests.count(test => {
    test.version == puzzle.version
      and test.ending is some(ending)
      and ending.outcome is :solved
      and not test.was_hinted_by(ending.at)
      and not test.is_marked_by(ending.at)
      and every person: Person {
        test.steps_in_after(person, ending.at)
          or not saw_outside_test(test, name, @spoilers, person, ending.at)
      }
  })

  solves >= puzzle.policy.required_solves
}

// Lists the tests that have no result yet, and says what to do about each. Call it every minute or
// so. It repeats its advice until you act on it.
export fn Hunt.running_tests(self, now: Moment) -> List<RunningTest> {
  claim every listed in result { @is_running_as(listed, now) }
  claim every name, puzzle in @puzzles {
    every number, test in puzzle.tests {
      if test.ending is none {
        any listed in result {
          listed.group.test.puzzle == name and listed.group.test.number == number
        }
      }
    }
  }

  // A group with no volunteer in it is never steered toward a setback.
  claim every listed in result {
    if listed.advice is :give_hint | :give_up {
      any person in listed.group.members { @volunteers.has(person) }
    }
  }

  // No group is put up for two hints at once.
  claim every i, listed in result {
    every j in 0..i { result[j].group.test != listed.group.test }
  }

  var running = List<RunningTest>()
  for name, puzzle in @puzzles {
    invariant every listed in running { not _rest.has(listed.group.test.puzzle) }

    spec done = running
    for number, test in puzzle.tests {
      invariant every listed in running {
        done.has(listed) or (listed.group.test.puzzle == name and listed.group.test.number < number)
      }

      if not test.is_running() { continue }

      id = TestId { puzzle: name, number }
      group = Assignment { test: id, version: test.version, members: test.members }
      has_volunteer = test.members.any(person => @volunteers.has(person))
      running.push(RunningTest { group, advice: puzzle.advice(test, has_volunteer, now) })
    }
  }

  running
}

// Whether `listed` describes a test that has no result yet, and has the right advice for it.
spec fn Hunt.is_running_as(self, listed: RunningTest, now: Moment) -> Bool {
  id = listed.group.test
  if not @has_test(id) { return false }

  test = @test_at(id)
  has_volunteer = any person in test.members { @volunteers.has(person) }
  test.ending is none
    and listed.group.members == test.members
    and listed.group.version == test.version
    and @puzzles[id.puzzle].calls_for(listed.advice, test, has_volunteer, now)
}

// Records that a group got somewhere, which puts off its next hint.
export fn Hunt.report_progress(edit self, id: TestId, at: Moment) fails Problem {
  claim succeeds == (old self).has_test(id)
  claim if succeeds {
    was = (old self).test_at(id)
    @changed_test(id, Test { ..was, stuck_since: max(was.stuck_since, at) }, old self)
  }

  edit puzzle = @puzzles.get(id.puzzle) else fail :unknown_test(id)
  if id.number >= puzzle.tests.size { fail :unknown_test(id) }
  puzzle.note_progress(id.number, at)
}

// Records that a group was given a hint at this time, so that a solve from then on won't count.
// That holds even if the result has already been reported, so a draft that had passed may need
// another test.
export fn Hunt.report_hint(edit self, id: TestId, at: Moment) -> Verdict fails Problem {
  claim succeeds == (old self).has_test(id)
  claim if succeeds {
    (was, hints) = ((old self).test_at(id), @test_at(id).hints)
    @changed_test(id, Test { ..was, hints, stuck_since: max(was.stuck_since, at) }, old self)
      and every given: Moment { hints.has(given) == (given == at or was.hints.has(given)) }
  }

  // A hint that comes after its test has ended changes no verdict.
  claim if succeeds and @test_at(id).ending is some(ending) and at > ending.at {
    result == (old @puzzles)[id.puzzle].verdict()
  }

  claim if succeeds { result == @puzzles[id.puzzle].verdict() }
  claim if succeeds and result is :passed { @puzzles[id.puzzle].has_required_solves() }

  edit puzzle = @puzzles.get(id.puzzle) else fail :unknown_test(id)
  if id.number >= puzzle.tests.size { fail :unknown_test(id) }
  puzzle.note_hint(id.number, at)
  puzzle.verdict()
}

// Records how a test ended, frees its members, and says where its puzzle now stands. A second
// result is refused, except that a solve or a mistake replaces a call-off or a giving up, if it's
// dated no later.
export fn Hunt.report_result(edit self, id: TestId, outcome: Outcome, at: Moment) -> Verdict
    fails Problem {
  claim if succeeds { result == @puzzles[id.puzzle].verdict() }
  claim if succeeds and result is :passed { @puzzles[id.puzzle].has_required_solves() }
  claim if succeeds {
    @changed_test(id, Test { ..(old self).test_at(id), ending: Ending { outcome, at } }, old self)
  }

  // A reserve counts only on what can still happen, so a solve never leaves a final needing more,
  // unless it turns a call-off into a setback.
  claim if succeeds and outcome is :solved {
    was = (old self).test_at(id)
    @need_of(id.puzzle, :in_full) <= (old self).need_of(id.puzzle, :in_full)
      or (was.ending is some(ending) and ending.outcome is :called_off and was.was_hinted_by(at))
  }

  claim succeeds
    == ((old self).has_test(id)
      and (old self).test_at(id).may_end_as(Ending { outcome, at })
      and at >= (old self).test_at(id).started)

  // Unless its group had solved it, a draft can't pass with a mistake that was found during a test.
  claim if outcome is :broken and (old self).has_test(id) {
    (test, puzzle) = ((old self).test_at(id), @puzzles[id.puzzle])
    is_in_time = at >= test.started
      and if test.ending is some(ending) { at <= ending.at and ending.outcome is not :solved }
    if is_in_time and test.version == puzzle.version { puzzle.verdict() is not :passed }
  }

  edit puzzle = @puzzles.get(id.puzzle) else fail :unknown_test(id)
  test = puzzle.tests.get(id.number) else fail :unknown_test(id)
  ending = Ending { outcome, at }
  if not test.is_running() and not test.gives_way_to(ending) { fail :already_finished(id) }
  if at < test.started { fail :ends_before_start(id) }

  puzzle.finish_test(id.number, ending)
  puzzle.verdict()
}
