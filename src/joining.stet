// Says who may join a test, in a new group or by a swap.
part of fresheyes

// Returns everyone who may join a test of the puzzle called `name`, in the order they volunteered.
fn Hunt.candidates_for(
  self,
  name: Str,
  busy: Set<Person>,
  active: ActiveEarmarks,
  now: Moment,
) -> List<Person> {
  require @puzzles.has(name)
  proved require every person: Person { busy.has(person) == @is_testing(person) }
  proved require active.all == @active_earmarks()
  claim result == @volunteers.keys().filter(person => @may_join(person, name, now))
  claim are_distinct(result)
  claim if @has_own_group(name, now) {
    result.count(person => @is_earmarked(person, name)) >= @puzzles[name].policy.group_size
  }

  policy = @puzzles[name].policy
  var candidates = List<Person>()
  for person, availability in @volunteers {
    invariant candidates == @volunteers.keys()[..@volunteers.size - _rest.size()]
      .filter(done => @may_join(done, name, now))

    is_free = availability.lasts_a_session(policy, now)
    if is_free and not busy.has(person) and @is_usable(person, name, active) {
      candidates.push(person)
    }
  }

  proof active_earmarks_never_clash(self, @earmarks)
  candidates
}

// Asks the same of one person, and that the finals can do without them. It fails with the first
// reason why they can't step in.
fn Hunt.check_newcomer(self, person: Str, name: Str, at: Moment) fails Problem {
  require @puzzles.has(name)
  claim succeeds == @may_step_in(person, name, at)

  availability = @volunteers.get(person) else fail :not_a_volunteer(person)
  if not @spoilers.is_fresh(person, name) { fail :not_fresh(Earmark { person, puzzle: name }) }
  if @busy_people().has(person) { fail :busy(person) }
  if not availability.lasts_a_session(@puzzles[name].policy, at) { fail :not_free(person) }

  active = @find_active(@earmarks)
  @check_earmarks(person, name, active)

  // The editors chose this person, so a final's test goes straight to the others' spare groups.
  hold: Hold = if @spoilers.is_final(name) { :minimum } else { :in_full }
  for quota in @quotas(name, active, @needs(active), hold) {
    if quota.surplus == 0 and @is_usable(person, quota.final, active) {
      fail :held_back_for(quota.final)
    }
  }
}

fn Availability.lasts_a_session(self, policy: Policy, now: Moment) -> Bool {
  self is :free_until(until) and until - now >= 1m * policy.session_minutes
}

fn Hunt.busy_people(self) -> Set<Person> {
  claim every person: Person { result.has(person) == @is_testing(person) }

  var busy = Set<Person>()
  for _, puzzle in @puzzles { puzzle.add_current_testers(edit busy) }
  busy
}

// The rest of this file is rules for the claims. They're written apart from the code above.

// What has to be true of anyone who joins a test.
spec fn Hunt.may_join(self, person: Str, name: Str, now: Moment) -> Bool {
  puzzle = @puzzles.get(name) else return false
  not @spoilers.knows_too_much(person, name)
    and not @is_kept_from(person, name, @active_earmarks())
    and @is_free(person, puzzle.policy, now)
}

spec fn Hunt.may_step_in(self, person: Str, name: Str, at: Moment) -> Bool {
  @may_join(person, name, at) and @takes_only_surplus([person], name, @hold_against(name))
}

spec fn Hunt.is_free(self, person: Str, policy: Policy, now: Moment) -> Bool {
  not @is_testing(person)
    and @volunteers.get(person) is some(:free_until(until))
    and until - now >= 1m * policy.session_minutes
}

spec fn Hunt.is_testing(self, person: Str) -> Bool {
  any _, puzzle in @puzzles {
    any test in puzzle.tests { test.ending is none and test.members.has(person) }
  }
}
