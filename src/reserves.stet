// Holds back enough fresh people for the final puzzles, which are those that use other answers.
// A reserve is a head count and not a list of names, so it doesn't matter who is free today.
part of fresheyes

// How an unfinished final stands for testers. It's short of people if `fresh < needed`.
pub data Reserve {
  puzzle: PuzzleName,
  // The volunteers who could still test it, including those who are away.
  fresh: Size,
  // How many are held back for it, and for the other finals that draw on the same people.
  needed: Size,
}

// Lists the finals that people are held back for. If one is short, tests that would make it shorter
// wait until you find more volunteers, or ask less of it with `set_policy`.
export fn Hunt.reserves(self) -> List<Reserve> {
  claim result.map(reserve => reserve.puzzle) == @unfinished_finals()
  claim every reserve in result {
    reserve.fresh == @fresh_count(reserve.puzzle)
      and reserve.needed == @held_for(reserve.puzzle, @unfinished_finals())
  }

  needs = @needs()
  needs.map(need => Reserve {
    puzzle: need.final,
    fresh: @fresh_count(need.final),
    needed: @demand(need.final, needs),
  })
}

spec fn Hunt.need_of(self, name: Str) -> Int {
  if @puzzles.get(name) is some(puzzle) and @spoilers.is_final(name) { puzzle.need() } else { 0 }
}

spec fn Hunt.unfinished_finals(self) -> [PuzzleName] {
  @puzzles.keys().filter(name => @need_of(name) > 0)
}

// A final leaves room for each related final that isn't under it, which includes itself.
spec fn Hunt.leaves_room_for(self, final: Str, other: Str) -> Bool {
  @spoilers.share_an_answer(other, final)
    and (@spoilers.shows(other, final) or not @spoilers.shows(final, other))
}

// How many people are held back for `final`, and for those of `finals` that it leaves room for.
spec fn Hunt.held_for(self, final: Str, finals: [PuzzleName]) -> Int {
  finals.sum(other => if @leaves_room_for(final, other) { @need_of(other) } else { 0 })
}

// The finals that a test of the puzzle called `name` mustn't take people from.
spec fn Hunt.finals_besides(self, name: Str) -> [PuzzleName] {
  @unfinished_finals().filter(final => final != name)
}

// How many more people a final will take.
data Need { final: PuzzleName, people: Size }

// A group may take no more than `spare` of the people who are fresh for `final`.
data Quota { final: PuzzleName, spare: Size }

// Returns the need of each unfinished final.
fn Hunt.needs(self) -> List<Need> {
  claim @are_needs_of(result, @unfinished_finals())

  var needs = List<Need>()
  for name, puzzle in @puzzles {
    invariant @are_needs_of(
      needs,
      @puzzles.keys()[..@puzzles.size - _rest.size()].filter(done => @need_of(done) > 0),
    )

    if not @spoilers.is_final(name) { continue }

    people = puzzle.people_needed()
    if people > 0 { needs.push(Need { final: name, people }) }
  }

  needs
}

spec fn Hunt.are_needs_of(self, needs: [Need], finals: [PuzzleName]) -> Bool {
  needs.map(need => need.final) == finals
    and every need in needs { need.people == @need_of(need.final) }
}

// Returns the quotas on a group for the puzzle called `name`. Its own need isn't held against it.
fn Hunt.quotas(self, name: Str, needs: [Need]) -> List<Quota> {
  proved require @are_needs_of(needs, @unfinished_finals())
  claim every final in @finals_besides(name) {
    if @spoilers.share_an_answer(name, final) {
      any quota in result {
        quota.final == final and quota.spare == @spare_of(final, name)
      }
    }
  }

  claim every quota in result {
    @finals_besides(name).has(quota.final) and @spoilers.share_an_answer(name, quota.final)
  }

  others = needs.filter(need => need.final != name)
  prove @are_needs_of(others, @finals_besides(name))
  related = others.filter(need => @spoilers.are_related(name, need.final))
  related.map(need => Quota {
    final: need.final,
    spare: max(@fresh_count(need.final) - @demand(need.final, others), 0),
  })
}

fn Hunt.is_within(self, group: [Person], quotas: [Quota]) -> Bool {
  quotas.all(quota => group.count(person => @spoilers.is_fresh(person, quota.final)) <= quota.spare)
}

fn Hunt.fresh_count(self, name: Str) -> Size {
  claim result == @volunteers.keys().count(person => not @spoilers.knows_too_much(person, name))

  @volunteers.keys().count(person => @spoilers.is_fresh(person, name))
}

// Adds up those of `needs` that would use up the people held for `final`, including its own. A
// final that's under it is left out, since that one's reserve already leaves room for this one's.
fn Hunt.demand(self, final: Str, needs: [Need]) -> Size {
  proved require every need in needs { need.people == @need_of(need.final) }
  claim result == @held_for(final, needs.map(need => need.final))

  var total: Size = 0
  for need in needs {
    other = need.final
    is_under = @spoilers.shows(final, other) and not @spoilers.shows(other, final)
    if is_under or not @spoilers.are_related(other, final) { continue }

    total = Size.of(total + need.people) else panic("a hunt doesn't have millions of finals")
  }

  total
}

// How many of the people who are fresh for `final` a test of the puzzle called `name` may take.
spec fn Hunt.spare_of(self, final: Str, name: Str) -> Int {
  max(@fresh_count(final) - @held_for(final, @finals_besides(name)), 0)
}

// Whether putting `members` on the puzzle called `name` takes nobody whom another final needs.
spec fn Hunt.can_spare(self, members: [Person], name: Str) -> Bool {
  every final in @finals_besides(name) {
    if @spoilers.share_an_answer(name, final) {
      members.count(person => @spoilers.is_fresh(person, final)) <= @spare_of(final, name)
    }
  }
}
