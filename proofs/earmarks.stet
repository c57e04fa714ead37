// What follows from the rule for which earmarks are active.
part of fresheyes

proof fn active_are_among(hunt: Hunt, earmarks: [Earmark]) {
  claim every earmark in hunt.active_among(earmarks) { earmarks.has(earmark) }

  if earmarks.size > 0 { active_are_among(hunt, earmarks[..earmarks.size - 1]) }
}

// Which of someone's earmarks are active doesn't depend on anyone else's.
proof fn earmarks_are_personal(hunt: Hunt, earmarks: [Earmark], person: Str) {
  claim every earmark: Earmark {
    hunt.active_among(earmarks.filter(other => other.person == person)).has(earmark)
      == (earmark.person == person and hunt.active_among(earmarks).has(earmark))
  }

  if earmarks.last() is some(newest) {
    older = earmarks[..earmarks.size - 1]
    earmarks_are_personal(hunt, older, person)
    theirs = earmarks.filter(other => other.person == person)
    their_older = older.filter(other => other.person == person)
    if newest.person == person {
      prove theirs == their_older + [newest]
      prove theirs[..theirs.size - 1] == their_older
      prove hunt.is_kept_from(person, newest.puzzle, hunt.active_among(older))
        == hunt.is_kept_from(person, newest.puzzle, hunt.active_among(their_older))
    } else {
      prove theirs == their_older
    }
  }
}

// Nobody has active earmarks for two related puzzles.
proof fn active_earmarks_never_clash(hunt: Hunt, earmarks: [Earmark]) {
  claim every earmark in hunt.active_among(earmarks) {
    not hunt.spoilers.knows_too_much(earmark.person, earmark.puzzle)
      and not hunt.is_kept_from(earmark.person, earmark.puzzle, hunt.active_among(earmarks))
  }

  if earmarks.size > 0 {
    active_earmarks_never_clash(hunt, earmarks[..earmarks.size - 1])
  }
}

// Whether `later` is `earlier`, as far as an earmark can tell, after `members` saw the puzzle
// called `name`.
spec fn spoils_only(earlier: Hunt, later: Hunt, members: [Person], name: Str) -> Bool {
  every puzzle: PuzzleName {
    later.is_done_with(puzzle) == earlier.is_done_with(puzzle)
      and (every other: PuzzleName {
        later.spoilers.share_an_answer(other, puzzle)
          == earlier.spoilers.share_an_answer(other, puzzle)
      })
      and every person: Person {
        later.spoilers.knows_too_much(person, puzzle)
          == (earlier.spoilers.knows_too_much(person, puzzle)
            or (members.has(person) and earlier.spoilers.share_an_answer(name, puzzle)))
      }
  }
}

// A group spends its members' earmarks for its own puzzle. No other earmark stops being active, and
// none wakes.
proof fn group_spends_own_earmarks(
  earlier: Hunt,
  later: Hunt,
  members: [Person],
  name: Str,
  earmarks: [Earmark],
) {
  require spoils_only(earlier, later, members, name)
  require every person in members {
    not earlier.is_kept_from(person, name, earlier.active_among(earmarks))
  }

  claim every earmark: Earmark {
    later.active_among(earmarks).has(earmark)
      == (earlier.active_among(earmarks).has(earmark)
        and not (earmark.puzzle == name and members.has(earmark.person)))
  }

  if earmarks.last() is some(newest) {
    older = earmarks[..earmarks.size - 1]
    (was, now) = (earlier.active_among(older), later.active_among(older))
    group_spends_own_earmarks(earlier, later, members, name, older)
    if not (members.has(newest.person) and earlier.spoilers.share_an_answer(name, newest.puzzle)) {
      prove later.is_kept_from(newest.person, newest.puzzle, now)
        == earlier.is_kept_from(newest.person, newest.puzzle, was)
    }
  }
}

// Whether each puzzle has lost just those whom it had already, and `members` too if it's related to
// the one called `name`.
spec fn costs_only(earlier: Hunt, later: Hunt, members: [Person], name: Str) -> Bool {
  every who: Person {
    every what: PuzzleName {
      later.has_lost(who, what)
        == (earlier.has_lost(who, what)
          or (members.has(who) and earlier.spoilers.share_an_answer(name, what)))
    }
  }
}

// Since no earmark wakes, a final loses nobody but the group's members.
proof fn group_costs_only_members(earlier: Hunt, later: Hunt, members: [Person], name: Str) {
  require spoils_only(earlier, later, members, name), later.earmarks == earlier.earmarks
  require every person in members { not earlier.has_lost(person, name) }
  claim costs_only(earlier, later, members, name)
  claim every earmark: Earmark {
    later.active_earmarks().has(earmark)
      == (earlier.active_earmarks().has(earmark)
        and not (earmark.puzzle == name and members.has(earmark.person)))
  }

  claim every earmark in later.active_earmarks() {
    not later.spoilers.knows_too_much(earmark.person, earmark.puzzle)
  }

  group_spends_own_earmarks(earlier, later, members, name, earlier.earmarks)
  active_earmarks_never_clash(later, later.earmarks)
  others_are_still_kept(
    earlier,
    later,
    members,
    name,
    earlier.active_earmarks(),
    later.active_earmarks(),
  )
}

proof fn others_are_still_kept(
  earlier: Hunt,
  later: Hunt,
  members: [Person],
  name: Str,
  was: [Earmark],
  now: [Earmark],
) {
  require spoils_only(earlier, later, members, name)
  require every earmark: Earmark {
    now.has(earmark)
      == (was.has(earmark) and not (earmark.puzzle == name and members.has(earmark.person)))
  }

  claim every who: Person {
    every what: PuzzleName {
      if not (members.has(who) and earlier.spoilers.share_an_answer(name, what)) {
        later.is_kept_from(who, what, now) == earlier.is_kept_from(who, what, was)
      }
    }
  }
}
