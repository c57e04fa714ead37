// Holds back enough fresh people for the final puzzles, which are those that use other answers.
// A reserve is a head count, so it doesn't matter who is free today. Only earmarks name people.
part of fresheyes

// How an unfinished final stands for testers. It's short of people if `fresh < needed`.
pub data Reserve {
  puzzle: PuzzleName,
  // The volunteers who could still test it, including those who are away, but not those who are
  // earmarked for another puzzle that's related to it.
  fresh: Size,
  // How many are held back for it, and for the other finals that draw on the same people.
  needed: Size,
}

// Lists the finals that people are held back for, counting their spare groups. If one is short,
// tests that would make it shorter wait until you find more volunteers, or ask less of it with
// `set_policy`. But a test of another final may use the spare groups.
export fn Hunt.reserves(self) -> List<Reserve> {
  claim result.map(reserve => reserve.puzzle) == @unfinished_finals()
  claim every reserve in result {
    reserve.fresh == @head_count(reserve.puzzle)
      and reserve.needed == @held_for(reserve.puzzle, @unfinished_finals(), :in_full)
  }

  active = @find_active(@earmarks)
  needs = @needs(active)
  needs.map(need => Reserve {
    puzzle: need.final,
    fresh: @usable_count(need.final, active),
    needed: @demand(need, needs, :in_full),
  })
}

// How much is held back for each final: all that it needs, with its spare groups, or its minimum.
type Hold = in_full | minimum

// How many more people a final will take, with its spare groups and without, and how many people
// are earmarked for it.
data Need { final: PuzzleName, in_full: Size, minimum: Size, earmarked: Size }

fn Need.size(self, hold: Hold) -> Size {
  match hold {
    :in_full => @in_full
    :minimum => @minimum
  }
}

// How many people it takes besides its earmarked ones.
fn Need.unnamed(self, hold: Hold) -> Size { max(@size(hold) - @earmarked, 0) }

// A group may take no more than `surplus` of the people whom `final` could still use.
data Quota { final: PuzzleName, surplus: Size }

// Returns the need of each unfinished final.
fn Hunt.needs(self, active: ActiveEarmarks) -> List<Need> {
  proved require active.all == @active_earmarks()
  claim @are_needs_of(result, @unfinished_finals())

  var needs = List<Need>()
  for name, puzzle in @puzzles {
    invariant @are_needs_of(
      needs,
      @puzzles.keys()[..@puzzles.size - _rest.size()].filter(done => @need_of(done, :in_full) > 0),
    )

    if not @spoilers.is_final(name) { continue }

    in_full = puzzle.count_need()
    if in_full > 0 {
      earmarked = active.all.count(earmark => earmark.puzzle == name)
      needs.push(Need { final: name, in_full, minimum: puzzle.count_minimum(), earmarked })
    }
  }

  needs
}

// Returns the quotas on a group for the puzzle called `name`. Its own need isn't held against it.
fn Hunt.quotas(self, name: Str, active: ActiveEarmarks, needs: [Need], hold: Hold) -> List<Quota> {
  proved require active.all == @active_earmarks()
  proved require @are_needs_of(needs, @unfinished_finals())
  claim every final in @finals_besides(name) {
    if @spoilers.share_an_answer(name, final) {
      any quota in result {
        quota.final == final and quota.surplus == @surplus_of(final, name, hold)
      }
    }
  }

  claim every quota in result {
    @finals_besides(name).has(quota.final)
      and @spoilers.share_an_answer(name, quota.final)
      and quota.surplus == @surplus_of(quota.final, name, hold)
  }

  others = needs.filter(need => need.final != name)
  prove @are_needs_of(others, @finals_besides(name))
  related = others.filter(need => @spoilers.are_related(name, need.final))
  related.map(need => Quota {
    final: need.final,
    surplus: max(@usable_count(need.final, active) - @demand(need, others, hold), 0),
  })
}

fn Hunt.is_within(self, group: [Person], quotas: [Quota], active: ActiveEarmarks) -> Bool {
  proved require active.all == @active_earmarks()
  claim result == @fits(group, quotas)

  quotas.all(
    quota => group.count(person => @is_usable(person, quota.final, active)) <= quota.surplus
  )
}

fn Hunt.usable_count(self, name: Str, active: ActiveEarmarks) -> Size {
  proved require active.all == @active_earmarks()
  claim result == @head_count(name)

  @volunteers.count((person, _) => @is_usable(person, name, active))
}

// Adds up those of `needs` that would use up the people held for a final, including its `own`. A
// final that's under it is left out, since that one's reserve already leaves room for this one's.
fn Hunt.demand(self, own: Need, needs: [Need], hold: Hold) -> Size {
  proved require @is_current_need(own) and every need in needs { @is_current_need(need) }
  claim result == @held_for(own.final, needs.map(need => need.final), hold)

  // No other final can take its earmarked people, so if they're enough, it leaves no room.
  final = own.final
  is_covered = own.unnamed(hold) == 0
  var total: Size = 0
  for need in needs {
    other = need.final
    is_under = @spoilers.shows(final, other) and not @spoilers.shows(other, final)
    if is_under or not @spoilers.are_related(other, final) { continue }

    room = if other == final {
      need.size(hold)
    } else if is_covered {
      0
    } else {
      need.unnamed(hold)
    }

    total = Size.of(total + room) else panic("a hunt doesn't have millions of finals")
  }

  total
}

// The rest of this file is rules for the claims. They're written apart from the code above.

// How many people the puzzle called `name` needs held back, which is none unless it's a final.
spec fn Hunt.need_of(self, name: Str, hold: Hold) -> Int {
  puzzle = @puzzles.get(name) else return 0
  if not @spoilers.is_final(name) { return 0 }

  match hold {
    :in_full => puzzle.need()
    :minimum => puzzle.minimum()
  }
}

// What a test of the puzzle called `name` has to leave the finals. Only a final may use spare
// groups.
spec fn Hunt.hold_against(self, name: Str) -> Hold {
  if @spoilers.is_final(name) { :minimum } else { :in_full }
}

spec fn Hunt.unfinished_finals(self) -> [PuzzleName] {
  @puzzles.keys().filter(name => @need_of(name, :in_full) > 0)
}

// The finals that a test of the puzzle called `name` mustn't take people from.
spec fn Hunt.finals_besides(self, name: Str) -> [PuzzleName] {
  claim every final in result { final.size <= Size.max_items() }

  @unfinished_finals().filter(final => final != name)
}

spec fn Hunt.earmarked_count(self, name: Str) -> Int {
  @active_earmarks().count(earmark => earmark.puzzle == name)
}

// How many volunteers the puzzle called `name` can still count on, including its earmarked people.
spec fn Hunt.head_count(self, name: Str) -> Int {
  @volunteers.keys().count(person => not @has_lost(person, name))
}

// A final leaves room for each related final that isn't under it, which includes itself.
spec fn Hunt.leaves_room_for(self, final: Str, other: Str) -> Bool {
  @spoilers.share_an_answer(other, final)
    and (@spoilers.shows(other, final) or not @spoilers.shows(final, other))
}

// How many people are held back for `final`, and for those of `finals` that it leaves room for.
spec fn Hunt.held_for(self, final: Str, finals: [PuzzleName], hold: Hold) -> Int {
  finals.sum(other => if @leaves_room_for(final, other) {
    @room_for(other, final, hold)
  } else {
    0
  })
}

// How many of the people who are held back for `final` are there for `other`, which may be itself.
spec fn Hunt.room_for(self, other: Str, final: Str, hold: Hold) -> Int {
  if other == final { return @need_of(final, hold) }
  if @earmarked_count(final) >= @need_of(final, hold) { return 0 }
  max(@need_of(other, hold) - @earmarked_count(other), 0)
}

// How many more people `final` has than are held back for it. A test of the puzzle called `name`
// may take that many.
spec fn Hunt.surplus_of(self, final: Str, name: Str, hold: Hold) -> Int {
  max(@head_count(final) - @held_for(final, @finals_besides(name), hold), 0)
}

// Whether putting `members` on the puzzle called `name` takes nobody who's held for another final.
spec fn Hunt.takes_only_surplus(self, members: [Person], name: Str, hold: Hold) -> Bool {
  every final in @finals_besides(name) {
    if @spoilers.share_an_answer(name, final) {
      members.count(person => not @has_lost(person, final)) <= @surplus_of(final, name, hold)
    }
  }
}

spec fn Hunt.are_needs_of(self, needs: [Need], finals: [PuzzleName]) -> Bool {
  needs.map(need => need.final) == finals and every need in needs { @is_current_need(need) }
}

// Whether `need` has the counts that its final has now.
spec fn Hunt.is_current_need(self, need: Need) -> Bool {
  need.in_full == @need_of(need.final, :in_full)
    and need.minimum == @need_of(need.final, :minimum)
    and need.earmarked == @earmarked_count(need.final)
}

spec fn Hunt.fits(self, group: [Person], quotas: [Quota]) -> Bool {
  every quota in quotas {
    group.count(person => not @has_lost(person, quota.final)) <= quota.surplus
  }
}
