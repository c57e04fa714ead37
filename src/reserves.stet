// Holds back enough fresh people for the final puzzles, which are those that use other answers.
// A reserve is a head count and not a list of names, so it doesn't matter who is free today.
part of fresheyes

// How an unfinished final stands for testers. It's short of people if `fresh < needed`.
pub data Reserve {
  puzzle: PuzzleName,
  // The volunteers who could still test it, including those who are away.
  fresh: Size,
  // How many are held back for it, and for the other finals that draw on the same people.
  needed: Size,
}

// Lists the finals that people are held back for. If one is short, tests that would make it shorter
// wait until you find more volunteers, or ask less of it with `set_policy`.
export fn Hunt.reserves(self) -> List<Reserve> {
  needs = @needs()
  needs.map(need => Reserve {
    puzzle: need.final,
    fresh: @fresh_count(need.final),
    needed: @demand(need.final, needs),
  })
}

// How many more people a final will take.
data Need { final: PuzzleName, people: Size }

// A group may take no more than `spare` of the people who are fresh for `final`.
data Quota { final: PuzzleName, spare: Size }

// Returns the need of each unfinished final.
fn Hunt.needs(self) -> List<Need> {
  claim @lists_every_final(result)

  var needs = List<Need>()
  for name, puzzle in @puzzles {
    if not @spoilers.is_final(name) { continue }

    people = puzzle.people_needed()
    if people > 0 { needs.push(Need { final: name, people }) }
  }

  needs
}

spec fn Hunt.lists_every_final(self, needs: [Need]) -> Bool {
  every name, puzzle in @puzzles {
    if @spoilers.is_final(name) and puzzle.people_needed() > 0 {
      any need in needs { need.final == name and need.people == puzzle.people_needed() }
    }
  }
}

// Returns the quotas on a group for the puzzle called `name`. Its own need isn't held against it.
fn Hunt.quotas(self, name: Str, needs: [Need]) -> List<Quota> {
  claim every need in needs {
    if need.final != name and @spoilers.are_related(name, need.final) {
      any quota in result {
        quota.final == need.final and quota.spare <= max(@fresh_count(need.final) - need.people, 0)
      }
    }
  }

  others = needs.filter(need => need.final != name)
  related = others.filter(need => @spoilers.are_related(name, need.final))
  related.map(need => Quota {
    final: need.final,
    spare: max(@fresh_count(need.final) - @demand(need.final, others), 0),
  })
}

fn Hunt.is_within(self, group: [Person], quotas: [Quota]) -> Bool {
  quotas.all(quota => group.count(person => @spoilers.is_fresh(person, quota.final)) <= quota.spare)
}

fn Hunt.fresh_count(self, name: Str) -> Size {
  @volunteers.keys().count(person => @spoilers.is_fresh(person, name))
}

// Adds up those of `needs` that would use up the people held for `final`, including its own. A
// final that's under it is left out, since that one's reserve already leaves room for this one's.
fn Hunt.demand(self, final: Str, needs: [Need]) -> Size {
  claim every need in needs {
    if need.final == final { result >= need.people }
  }

  var total: Size = 0
  for need in needs {
    other = need.final
    is_under = @spoilers.shows(final, other) and not @spoilers.shows(other, final)
    if is_under or not @spoilers.are_related(other, final) { continue }

    total = Size.of(total + need.people) else panic("a hunt doesn't have millions of finals")
  }

  total
}

// Whether putting `members` on the puzzle called `name` takes nobody whom another final needs.
spec fn Hunt.can_spare(self, members: [Person], name: Str) -> Bool {
  every final, puzzle in @puzzles {
    if final != name
        and @spoilers.is_final(final)
        and @spoilers.share_an_answer(name, final)
        and puzzle.people_needed() > 0 {
      members.count(person => @spoilers.is_fresh(person, final))
        <= max(@fresh_count(final) - puzzle.people_needed(), 0)
    }
  }
}
