// Chooses which puzzle to test next, and who tests it.
part of fresheyes

fn Hunt.next_group(self, now: Moment) -> (PuzzleName, List<Person>)? {
  claim if result is some((name, members)) {
    @may_test(members, name, now)
      and @takes_only_surplus(members, name, @hold_against(name))
      and @puzzles[name].verdict() is :needs_test
  }

  claim if result is none {
    every name, _ in @puzzles { not @is_ready(name, now) and not @has_own_group(name, now) }
  }

  busy = @busy_people()
  active = @find_active(@earmarks)
  needs = @needs(active)

  // Finals go first, since fewer people can test them, and passing one releases its reserve.
  for name in @puzzles.keys().sorted_by(name => not @spoilers.is_final(name)) {
    if @group_for(name, busy, active, needs, now) is some(members) { return (name, members) }
  }

  none
}

fn Hunt.group_for(
  self,
  name: Str,
  busy: Set<Person>,
  active: ActiveEarmarks,
  needs: [Need],
  now: Moment,
) -> List<Person>? {
  proved require every person: Person { busy.has(person) == @is_testing(person) }
  proved require active.all == @active_earmarks()
  proved require @are_needs_of(needs, @unfinished_finals())
  claim if result is some(members) { @may_test(members, name, now) }
  claim if result is some(members) { @takes_only_surplus(members, name, @hold_against(name)) }
  claim if result is not none { @puzzles[name].verdict() is :needs_test }
  claim if @is_ready(name, now) or @has_own_group(name, now) { result is not none }

  puzzle = try @puzzles.get(name)
  if puzzle.verdict() is not :needs_test { return none }

  var candidates = List<Person>()
  for person, availability in @volunteers {
    invariant candidates == @volunteers.keys()[..@volunteers.size - _rest.size()]
      .filter(done => @may_join(done, name, now))

    is_free = availability.lasts_a_session(puzzle.policy, now)
    if is_free and not busy.has(person) and @is_usable(person, name, active) {
      candidates.push(person)
    }
  }

  proof own_people_are_candidates(self, name, candidates, now)
  if candidates.size < puzzle.policy.group_size { return none }

  // Its own earmarked people go first. Next are those whom the finals have already lost, which
  // saves unspoiled people for later. Then come those who have seen least, which shares the work
  // around.
  quotas = @quotas(name, active, needs, :in_full)
  prove are_distinct(candidates)
  candidates.sort_by(person => {
    finals = quotas.count(quota => @is_usable(person, quota.final, active))
    (not active.has(person, name), finals, @spoilers.seen_count(person))
  })

  prove are_distinct(candidates)
  proof own_people_cost_nothing(self, name, candidates, quotas)
  group = @first_within_quotas(candidates, puzzle.policy.group_size, quotas, active)
  proof minimums_are_within_needs(self, name)
  if group is not none or not @spoilers.is_final(name) { return group }

  // A test that a final needs now matters more than a spare group that another may never need.
  minimums = @quotas(name, active, needs, :minimum)
  @first_within_quotas(candidates, puzzle.policy.group_size, minimums, active)
}

// Takes the first `size` people who fit within the quotas, or returns none if there aren't enough.
fn Hunt.first_within_quotas(
  self,
  candidates: [Person],
  size: Size,
  quotas: [Quota],
  active: ActiveEarmarks,
) -> List<Person>? {
  proved require active.all == @active_earmarks()
  claim if result is some(group) {
    group.size == size
      and @fits(group, quotas)
      and every i, person in group { candidates.has(person) and not group[..i].has(person) }
  }

  claim if fit_any_group(quotas, size) and candidates.size >= size and are_distinct(candidates) {
    result is not none
  }

  claim if candidates.count(person => @costs_nothing(person, quotas)) >= size
      and are_distinct(candidates) {
    result is not none
  }

  var group = List<Person>()
  for done, person in candidates {
    invariant if fit_any_group(quotas, size) and are_distinct(candidates) {
      group == candidates[..done] and done <= size
    }

    invariant group.size <= size and @fits(group, quotas)
    invariant every member in group { candidates[..done].has(member) }
    invariant if are_distinct(candidates) {
      group.size >= candidates[..done].count(earlier => @costs_nothing(earlier, quotas))
    }

    if group.size == size { break }
    if group.has(person) { continue }

    group.push(person)
    if not @is_within(group, quotas, active) { _ = group.pop() }
  }

  if group.size == size { group } else { none }
}

spec fn Hunt.costs_nothing(self, person: Str, quotas: [Quota]) -> Bool {
  every quota in quotas { @has_lost(person, quota.final) }
}

spec fn fit_any_group(quotas: [Quota], size: Int) -> Bool {
  every quota in quotas { quota.surplus >= size }
}

spec fn are_distinct(people: [Person]) -> Bool {
  every i in 0..people.size {
    every j in 0..i { people[i] != people[j] }
  }
}

fn Hunt.busy_people(self) -> Set<Person> {
  claim every person: Person { result.has(person) == @is_testing(person) }

  var busy = Set<Person>()
  for _, puzzle in @puzzles { puzzle.add_current_testers(edit busy) }
  busy
}
