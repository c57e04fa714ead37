// Chooses which puzzle to test next, and who tests it.
part of fresheyes

// Starts the next test that can start now, if there is one. Call it until it returns none. The
// members count as having seen the puzzle from this moment.
export fn Hunt.form_group(edit self, now: Moment) -> Assignment? {
  claim if result is some(group) {
    (old self).may_test(group.members, group.test.puzzle, now)
      and every person in group.members { @spoilers.has_seen(person, group.test.puzzle) }
  }

  claim if result is some(group) {
    @puzzles[group.test.puzzle].tests[group.test.number].members == group.members
      and @puzzles[group.test.puzzle].tests[group.test.number].version == group.version
      and (old @puzzles)[group.test.puzzle].version == group.version
  }

  claim if result is some(group) {
    @started_test(group.members, group.test.puzzle, now, old self)
      and group.test.number == (old @puzzles)[group.test.puzzle].tests.size
  }

  claim if result is some(group) { (old @puzzles)[group.test.puzzle].verdict() is :needs_test }
  claim if result is none { identical(self, old self) }

  // A test waits only for people, or for the sake of a final.
  claim if result is none {
    every name, _ in @puzzles { not @is_ready(name, now) }
  }

  // It never waits while it has a whole group of its own earmarked people.
  claim if result is none {
    every name, _ in @puzzles { not @has_own_group(name, now) }
  }

  claim if result is some(group) { @keeps_earmarks(group.test.puzzle, old self) }
  claim if result is some(group) { @keeps_reserves(group.test.puzzle, old self) }
  claim if result is some(group) { @keeps_room(group.test.puzzle, old self) }

  (name, members) = try @next_group(now)
  @spoilers.expose_all(members, name, now)

  edit puzzle = @puzzles.get(name) else panic("a group is only chosen for one of the puzzles")
  number = puzzle.tests.size
  puzzle.start_test(members, now)
  version = puzzle.version
  proof group_costs_only_members(old self, self, members, name)
  proof reserves_are_kept(old self, self, members, name, (old self).hold_against(name))
  proof group_keeps_step(old self, self, members, name, now)
  Assignment { test: TestId { puzzle: name, number }, version, members }
}

// Returns the first puzzle that gets a group, and that group.
fn Hunt.next_group(self, now: Moment) -> (PuzzleName, List<Person>)? {
  claim if result is some((name, members)) {
    @may_test(members, name, now)
      and @takes_only_surplus(members, name, @hold_against(name))
      and @puzzles[name].verdict() is :needs_test
  }

  claim if result is none {
    every name, _ in @puzzles { not @is_ready(name, now) and not @has_own_group(name, now) }
  }

  busy = @busy_people()
  active = @find_active(@earmarks)
  needs = @needs(active)

  // Finals go first, since fewer people can test them, and passing one releases its reserve.
  for name in @puzzles.keys().sorted_by(name => not @spoilers.is_final(name)) {
    if @group_for(name, busy, active, needs, now) is some(members) { return (name, members) }
  }

  none
}

// Returns a group for the puzzle called `name`, if it needs a test and one can be found.
fn Hunt.group_for(
  self,
  name: Str,
  busy: Set<Person>,
  active: ActiveEarmarks,
  needs: [Need],
  now: Moment,
) -> List<Person>? {
  proved require every person: Person { busy.has(person) == @is_testing(person) }
  proved require active.all == @active_earmarks()
  proved require @are_needs_of(needs, @unfinished_finals())
  claim if result is some(members) { @may_test(members, name, now) }
  claim if result is some(members) { @takes_only_surplus(members, name, @hold_against(name)) }
  claim if result is not none { @puzzles[name].verdict() is :needs_test }
  claim if @is_ready(name, now) or @has_own_group(name, now) { result is not none }

  proof minimums_are_within_needs(self, name)

  puzzle = try @puzzles.get(name)
  if puzzle.verdict() is not :needs_test { return none }

  size = puzzle.policy.group_size
  var candidates = @candidates_for(name, busy, active, now)
  if candidates.size < size { return none }

  quotas = @quotas(name, active, needs, :in_full)
  @rank(edit candidates, name, quotas, active)
  group = @first_within_quotas(candidates, size, quotas, active)
  if group is not none or not @spoilers.is_final(name) { return group }

  // A test that a final needs now matters more than a spare group that another may never need.
  @first_within_quotas(candidates, size, @quotas(name, active, needs, :minimum), active)
}

// Puts the puzzle's own earmarked people first. Next are those whom the finals have already lost,
// which saves unspoiled people for later. Then come those who have seen least, which shares the
// work around.
fn Hunt.rank(self, edit people: List<Person>, name: Str, quotas: [Quota], active: ActiveEarmarks) {
  proved require every quota in quotas {
    quota.final != name and @spoilers.share_an_answer(name, quota.final)
  }

  claim is_permutation(people, old people)
  claim people.count(person => @costs_nothing(person, quotas))
    >= (old people).count(person => @is_earmarked(person, name))
  claim if are_distinct(old people) { are_distinct(people) }

  people.sort_by(person => {
    finals = quotas.count(quota => @is_usable(person, quota.final, active))
    (not active.has(person, name), finals, @spoilers.seen_count(person))
  })
}

// Takes the first `size` people who fit within the quotas, or returns none if there aren't enough.
fn Hunt.first_within_quotas(
  self,
  candidates: [Person],
  size: Size,
  quotas: [Quota],
  active: ActiveEarmarks,
) -> List<Person>? {
  proved require active.all == @active_earmarks()
  claim if result is some(group) {
    group.size == size
      and @fits(group, quotas)
      and every i, person in group { candidates.has(person) and not group[..i].has(person) }
  }

  claim if fit_any_group(quotas, size) and candidates.size >= size and are_distinct(candidates) {
    result is not none
  }

  claim if candidates.count(person => @costs_nothing(person, quotas)) >= size
      and are_distinct(candidates) {
    result is not none
  }

  var group = List<Person>()
  for done, person in candidates {
    invariant if fit_any_group(quotas, size) and are_distinct(candidates) {
      group == candidates[..done] and done <= size
    }

    invariant group.size <= size and @fits(group, quotas)
    invariant every member in group { candidates[..done].has(member) }
    invariant if are_distinct(candidates) {
      group.size >= candidates[..done].count(earlier => @costs_nothing(earlier, quotas))
    }

    if group.size == size { break }
    if group.has(person) { continue }

    group.push(person)
    if not @is_within(group, quotas, active) { _ = group.pop() }
  }

  if group.size == size { group } else { none }
}

// The rest of this file is rules for the claims. They're written apart from the code above.

// What has to be true of any group that's formed.
spec fn Hunt.may_test(self, members: [Person], name: Str, now: Moment) -> Bool {
  puzzle = @puzzles.get(name) else return false
  members.size == puzzle.policy.group_size and every i, person in members {
    not members[..i].has(person) and @may_join(person, name, now)
  }
}

// Whether, after more people began testing the puzzle called `name`, nobody is spoiled for another
// puzzle for which they had an active earmark.
spec fn Hunt.keeps_earmarks(self, name: Str, earlier: Hunt) -> Bool {
  every earmark in earlier.active_earmarks() {
    earmark.puzzle == name
      or (not @spoilers.knows_too_much(earmark.person, earmark.puzzle)
        and @active_earmarks().has(earmark))
  }
}

// Whether every other final keeps the people that it needs, or its minimum if the test is of a
// final, or all that it had if it was already below that.
spec fn Hunt.keeps_reserves(self, name: Str, earlier: Hunt) -> Bool {
  is_final = earlier.spoilers.is_final(name)
  every final, other in earlier.puzzles {
    if final != name and earlier.spoilers.is_final(final) {
      kept = if is_final { other.minimum() } else { other.need() }
      @head_count(final) >= min(earlier.head_count(final), kept)
    }
  }
}

// Whether it also keeps room for the related finals.
spec fn Hunt.keeps_room(self, name: Str, earlier: Hunt) -> Bool {
  finals = earlier.finals_besides(name)
  every final in finals {
    kept = earlier.held_for(final, finals, earlier.hold_against(name))
    @head_count(final) >= min(earlier.head_count(final), kept)
  }
}

// Whether a puzzle needs a test, has the people for one, and each related final has a surplus of
// a whole group.
spec fn Hunt.is_ready(self, name: Str, now: Moment) -> Bool {
  puzzle = @puzzles.get(name) else return false
  puzzle.verdict() is :needs_test
    and @volunteers.keys().count(person => @may_join(person, name, now)) >= puzzle.policy.group_size
    and every final in @finals_besides(name) {
      if @spoilers.share_an_answer(name, final) {
        @surplus_of(final, name, @hold_against(name)) >= puzzle.policy.group_size
      }
    }
}

// Whether a puzzle needs a test, and a whole group of its earmarked people are free for one.
spec fn Hunt.has_own_group(self, name: Str, now: Moment) -> Bool {
  puzzle = @puzzles.get(name) else return false
  ready = @volunteers.keys().count(person => {
    @is_earmarked(person, name) and @is_free(person, puzzle.policy, now)
  })

  puzzle.verdict() is :needs_test and ready >= puzzle.policy.group_size
}

spec fn Hunt.costs_nothing(self, person: Str, quotas: [Quota]) -> Bool {
  every quota in quotas { @has_lost(person, quota.final) }
}

spec fn fit_any_group(quotas: [Quota], size: Int) -> Bool {
  every quota in quotas { quota.surplus >= size }
}

spec fn are_distinct(people: [Person]) -> Bool {
  every i in 0..people.size {
    every j in 0..i { people[i] != people[j] }
  }
}
