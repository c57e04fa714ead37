// Why a group that takes only the finals' surplus leaves each of them enough people.
part of fresheyes

proof fn reserves_are_kept(earlier: Hunt, later: Hunt, members: [Person], name: Str, hold: Hold) {
  require earlier.takes_only_surplus(members, name, hold),
    identical(later.volunteers, earlier.volunteers)
  require costs_only(earlier, later, members, name)
  claim every final in earlier.finals_besides(name) {
    later.head_count(final)
      >= min(earlier.head_count(final), earlier.held_for(final, earlier.finals_besides(name), hold))
  } by {
    loses_only_members(earlier, later, members, name, final)
  }

  claim every final, other in earlier.puzzles {
    if final != name and earlier.spoilers.is_final(final) {
      later.head_count(final) >= min(earlier.head_count(final), earlier.need_of(final, hold))
    }
  } by {
    holds_own_need(earlier, final, earlier.finals_besides(name), hold)
    prove if other.need() > 0 and final != name and earlier.spoilers.is_final(final) {
      earlier.finals_besides(name).has(final)
    }
  }
}

proof fn holds_own_need(hunt: Hunt, final: Str, finals: [PuzzleName], hold: Hold) {
  require every other in finals { hunt.need_of(other, :in_full) > 0 }
  claim hunt.held_for(final, finals, hold) >= 0
  claim if finals.has(final) {
    hunt.held_for(final, finals, hold) >= hunt.need_of(final, hold)
  }

  if finals.size > 0 { holds_own_need(hunt, final, finals[..finals.size - 1], hold) }
}

// A group that leaves the finals all that they need leaves them their minimums too.
proof fn minimums_are_within_needs(hunt: Hunt, name: Str) {
  claim every final in hunt.finals_besides(name) {
    hunt.surplus_of(final, name, :in_full) <= hunt.surplus_of(final, name, :minimum)
  } by {
    minimum_holds_less(hunt, final, hunt.finals_besides(name))
  }
}

proof fn minimum_holds_less(hunt: Hunt, final: Str, finals: [PuzzleName]) {
  require every other in finals { hunt.need_of(other, :in_full) > 0 }
  claim hunt.held_for(final, finals, :minimum) <= hunt.held_for(final, finals, :in_full)

  if finals.size > 0 { minimum_holds_less(hunt, final, finals[..finals.size - 1]) }
}

proof fn loses_only_members(earlier: Hunt, later: Hunt, members: [Person], name: Str, final: Str) {
  require identical(later.volunteers, earlier.volunteers)
  require costs_only(earlier, later, members, name)
  claim later.head_count(final)
    >= earlier.head_count(final)
      - if earlier.spoilers.share_an_answer(name, final) {
        members.count(person => not earlier.has_lost(person, final))
      } else {
        0
      }

  people = earlier.volunteers.keys()
  if earlier.spoilers.share_an_answer(name, final) {
    count_without(people, members, person => not earlier.has_lost(person, final))
  }
}

// Leaving some people out of a count lowers it by no more than the count of those people.
proof fn count_without(people: [Person], gone: [Person], counts: fn(Person) -> Bool) {
  require are_distinct(people)
  claim people.count(person => counts(person) and not gone.has(person))
    >= people.count(counts) - gone.count(counts)

  if gone.last() is some(last) {
    rest = gone[..gone.size - 1]
    count_without(people, rest, counts)
    if people.find(last) is some(at) {
      count_differs_at(
        people,
        at,
        person => counts(person) and not gone.has(person),
        person => counts(person) and not rest.has(person),
      )
    }
  }
}
