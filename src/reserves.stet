// Holds back enough fresh people for the final puzzles, which are those that use other answers.
// A reserve is a head count and not a list of names, so it doesn't matter who is free today.
part of fresheyes

// How an unfinished final stands for testers. It's short of people if `fresh < needed`.
pub data Reserve {
  puzzle: PuzzleName,
  // The volunteers who could still test it, including those who are away.
  fresh: Size,
  // How many are held back for it, and for the other finals that draw on the same people.
  needed: Size,
}

// Lists the finals that people are held back for, counting their spare groups. If one is short,
// tests that would make it shorter wait until you find more volunteers, or ask less of it with
// `set_policy`. But a test of another final may use the spare groups.
export fn Hunt.reserves(self) -> List<Reserve> {
  claim result.map(reserve => reserve.puzzle) == @unfinished_finals()
  claim every reserve in result {
    reserve.fresh == @fresh_count(reserve.puzzle)
      and reserve.needed == @held_for(reserve.puzzle, @unfinished_finals(), :in_full)
  }

  needs = @needs()
  needs.map(need => Reserve {
    puzzle: need.final,
    fresh: @fresh_count(need.final),
    needed: @demand(need.final, needs, :in_full),
  })
}

spec fn Hunt.need_of(self, name: Str) -> Int {
  if @puzzles.get(name) is some(puzzle) and @spoilers.is_final(name) { puzzle.need() } else { 0 }
}

// How much is held back for each final: all that it needs, with its spare groups, or its minimum.
type Hold = in_full | minimum

spec fn Hunt.share_of(self, name: Str, hold: Hold) -> Int {
  match hold {
    :in_full => @need_of(name)
    :minimum => if @need_of(name) > 0 { @puzzles[name].minimum() } else { 0 }
  }
}

// What a test of the puzzle called `name` has to leave the finals. Only a final may use spare
// groups.
spec fn Hunt.hold_against(self, name: Str) -> Hold {
  if @spoilers.is_final(name) { :minimum } else { :in_full }
}

spec fn Hunt.unfinished_finals(self) -> [PuzzleName] {
  @puzzles.keys().filter(name => @need_of(name) > 0)
}

// A final leaves room for each related final that isn't under it, which includes itself.
spec fn Hunt.leaves_room_for(self, final: Str, other: Str) -> Bool {
  @spoilers.share_an_answer(other, final)
    and (@spoilers.shows(other, final) or not @spoilers.shows(final, other))
}

// How many people are held back for `final`, and for those of `finals` that it leaves room for.
spec fn Hunt.held_for(self, final: Str, finals: [PuzzleName], hold: Hold) -> Int {
  finals.sum(other => if @leaves_room_for(final, other) { @share_of(other, hold) } else { 0 })
}

// The finals that a test of the puzzle called `name` mustn't take people from.
spec fn Hunt.finals_besides(self, name: Str) -> [PuzzleName] {
  @unfinished_finals().filter(final => final != name)
}

// How many more people a final will take, with its spare groups and without.
data Need { final: PuzzleName, in_full: Size, minimum: Size }

fn Need.people(self, hold: Hold) -> Size {
  match hold {
    :in_full => @in_full
    :minimum => @minimum
  }
}

// A group may take no more than `spare` of the people who are fresh for `final`.
data Quota { final: PuzzleName, spare: Size }

// Returns the need of each unfinished final.
fn Hunt.needs(self) -> List<Need> {
  claim @are_needs_of(result, @unfinished_finals())

  var needs = List<Need>()
  for name, puzzle in @puzzles {
    invariant @are_needs_of(
      needs,
      @puzzles.keys()[..@puzzles.size - _rest.size()].filter(done => @need_of(done) > 0),
    )

    if not @spoilers.is_final(name) { continue }

    in_full = puzzle.people_needed()
    if in_full > 0 {
      needs.push(Need { final: name, in_full, minimum: puzzle.minimum_people() })
    }
  }

  needs
}

spec fn Hunt.are_needs_of(self, needs: [Need], finals: [PuzzleName]) -> Bool {
  needs.map(need => need.final) == finals and every need in needs { @is_right(need) }
}

spec fn Hunt.is_right(self, need: Need) -> Bool {
  need.in_full == @share_of(need.final, :in_full)
    and need.minimum == @share_of(need.final, :minimum)
}

// Returns the quotas on a group for the puzzle called `name`. Its own need isn't held against it.
fn Hunt.quotas(self, name: Str, needs: [Need], hold: Hold) -> List<Quota> {
  proved require @are_needs_of(needs, @unfinished_finals())
  claim every final in @finals_besides(name) {
    if @spoilers.share_an_answer(name, final) {
      any quota in result {
        quota.final == final and quota.spare == @spare_of(final, name, hold)
      }
    }
  }

  claim every quota in result {
    @finals_besides(name).has(quota.final)
      and @spoilers.share_an_answer(name, quota.final)
      and quota.spare == @spare_of(quota.final, name, hold)
  }

  others = needs.filter(need => need.final != name)
  prove @are_needs_of(others, @finals_besides(name))
  related = others.filter(need => @spoilers.are_related(name, need.final))
  related.map(need => Quota {
    final: need.final,
    spare: max(@fresh_count(need.final) - @demand(need.final, others, hold), 0),
  })
}

fn Hunt.is_within(self, group: [Person], quotas: [Quota]) -> Bool {
  quotas.all(quota => group.count(person => @spoilers.is_fresh(person, quota.final)) <= quota.spare)
}

fn Hunt.fresh_count(self, name: Str) -> Size {
  claim result == @volunteers.keys().count(person => not @spoilers.knows_too_much(person, name))

  @volunteers.keys().count(person => @spoilers.is_fresh(person, name))
}

// Adds up those of `needs` that would use up the people held for `final`, including its own. A
// final that's under it is left out, since that one's reserve already leaves room for this one's.
fn Hunt.demand(self, final: Str, needs: [Need], hold: Hold) -> Size {
  proved require every need in needs { @is_right(need) }
  claim result == @held_for(final, needs.map(need => need.final), hold)

  var total: Size = 0
  for need in needs {
    other = need.final
    is_under = @spoilers.shows(final, other) and not @spoilers.shows(other, final)
    if is_under or not @spoilers.are_related(other, final) { continue }

    total = Size.of(total + need.people(hold)) else panic("a hunt doesn't have millions of finals")
  }

  total
}

// How many of the people who are fresh for `final` a test of the puzzle called `name` may take.
spec fn Hunt.spare_of(self, final: Str, name: Str, hold: Hold) -> Int {
  max(@fresh_count(final) - @held_for(final, @finals_besides(name), hold), 0)
}

// Whether putting `members` on the puzzle called `name` takes nobody who's held for another final.
spec fn Hunt.can_spare(self, members: [Person], name: Str, hold: Hold) -> Bool {
  every final in @finals_besides(name) {
    if @spoilers.share_an_answer(name, final) {
      members.count(person => @spoilers.is_fresh(person, final)) <= @spare_of(final, name, hold)
    }
  }
}
