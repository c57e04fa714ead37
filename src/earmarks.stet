// Keeps named people for a puzzle. An earmark's state isn't stored, since a link, a spoiler or a
// verdict can change it. It's worked out when it's needed.
part of fresheyes

// The editors' wish to keep someone for a puzzle.
pub data Earmark { person: Person, puzzle: PuzzleName }

// An earmark is in the first of these states that fits. Only an active one has any effect.
pub type EarmarkState =
  // The person is no longer fresh for the puzzle.
  | spent
  // The puzzle has passed or is withdrawn.
  | resting
  // The person has an older, active earmark for a related puzzle.
  | waiting
  | active

pub data ListedEarmark { person: Person, state: EarmarkState }

// Keeps a volunteer for a puzzle, which needn't have a draft yet. It's accepted even if it leaves a
// final short. Repeating an earmark changes nothing.
export fn Hunt.earmark(edit self, person: Str, puzzle: Str) fails Problem {
  spec is_repeat = (old @earmarks).has(Earmark { person, puzzle })

  claim succeeds == (is_repeat or (old self).may_earmark(person, puzzle))
  claim @changed_only_earmarks(old self)
  claim if succeeds {
    @earmarks
      == if is_repeat { old @earmarks } else { old @earmarks + [Earmark { person, puzzle }] }
  }

  earmark = Earmark { person, puzzle }
  theirs = @earmarks.filter(other => other.person == person)
  if theirs.has(earmark) { return }

  if not @puzzles.has(puzzle) { fail :unknown_puzzle(puzzle) }
  if not @volunteers.has(person) { fail :not_a_volunteer(person) }
  if not @spoilers.is_fresh(person, puzzle) { fail :not_fresh(earmark) }

  active = @find_active(theirs)
  proof earmarks_are_personal(self, @earmarks, person)
  proof active_are_among(self, theirs)
  @check_earmarks(person, puzzle, active)
  @earmarks.push(earmark)
}

// Deletes an earmark, if there is one.
export fn Hunt.release_earmark(edit self, person: Str, puzzle: Str) fails Problem {
  claim succeeds == (old @puzzles).has(puzzle)
  claim @changed_only_earmarks(old self)
  claim if succeeds {
    @earmarks == (old @earmarks).filter(earmark => earmark != Earmark { person, puzzle })
  }

  if not @puzzles.has(puzzle) { fail :unknown_puzzle(puzzle) }
  @earmarks.retain(earmark => earmark.person != person or earmark.puzzle != puzzle)
}

// Lists a puzzle's earmarks, oldest first.
export fn Hunt.list_earmarks(self, puzzle: Str) -> List<ListedEarmark> fails Problem {
  claim succeeds == @puzzles.has(puzzle)
  claim if succeeds { @are_listed(result, puzzle, @earmarks) }

  if not @puzzles.has(puzzle) { fail :unknown_puzzle(puzzle) }

  var listed = List<ListedEarmark>(), active = ActiveEarmarks {}
  for done, earmark in @earmarks {
    invariant active.all == @active_among(@earmarks[..done])

    state = @earmark_state(earmark, active)
    if state is :active { active.add(earmark) }
    if earmark.puzzle == puzzle { listed.push(ListedEarmark { person: earmark.person, state }) }
  }

  listed
}

// Some active earmarks, oldest first, with an index by person.
type ActiveEarmarks { all: List<Earmark> = [], puzzles_of: Map<Person, List<PuzzleName>> = Map() }
  claim every earmark: Earmark {
    @all.has(earmark)
      == (@puzzles_of.get(earmark.person) is some(puzzles) and puzzles.has(earmark.puzzle))
  }

fn ActiveEarmarks.add(edit self, earmark: Earmark) {
  claim @all == old @all + [earmark]

  @all.push(earmark)
  @puzzles_of.get_or_insert(earmark.person, []).push(earmark.puzzle)
}

fn ActiveEarmarks.has(self, person: Str, puzzle: Str) -> Bool {
  claim result == @all.has(Earmark { person, puzzle })

  not @all.is_empty() and @puzzles_of.get(person) is some(puzzles) and puzzles.has(puzzle)
}

// Picks out the active ones. If `earmarks` has any of a person's, it has to have all of them.
fn Hunt.find_active(self, earmarks: [Earmark]) -> ActiveEarmarks {
  claim result.all == @active_among(earmarks)

  var active = ActiveEarmarks {}
  for earmark in earmarks {
    if @earmark_state(earmark, active) is :active { active.add(earmark) }
  }

  active
}

fn Hunt.earmark_state(self, earmark: Earmark, older: ActiveEarmarks) -> EarmarkState {
  claim result == @state_after(earmark, older.all)

  if not @spoilers.is_fresh(earmark.person, earmark.puzzle) { return :spent }
  if @puzzles.get(earmark.puzzle)?.verdict() is some(:passed | :withdrawn) { return :resting }
  if @kept_for(earmark.person, earmark.puzzle, older) is none { :active } else { :waiting }
}

// Finds the oldest active earmark that keeps `person` from the puzzle called `name`, and returns
// the puzzle that it's for.
fn Hunt.kept_for(self, person: Str, name: Str, active: ActiveEarmarks) -> read PuzzleName? {
  claim (result is not none) == @is_kept_from(person, name, active.all)

  puzzles = try active.puzzles_of.get(person)
  prove every other in puzzles { active.all.has(Earmark { person, puzzle: other }) }
  puzzles.first_where(other => other != name and @spoilers.are_related(other, name))
}

// Fails if there's an earmark like that.
fn Hunt.check_earmarks(self, person: Str, name: Str, active: ActiveEarmarks) fails Problem {
  claim fails == @is_kept_from(person, name, active.all)

  if @kept_for(person, name, active) is some(puzzle) {
    fail :earmarked_elsewhere(Earmark { person, puzzle })
  }
}

// Whether the puzzle called `name` could still use `person`, free or not.
fn Hunt.is_usable(self, person: Str, name: Str, active: ActiveEarmarks) -> Bool {
  claim if active.all == @active_earmarks() { result == not @has_lost(person, name) }

  // This is asked of every volunteer many times over, so a hunt with no earmarks skips the lookup.
  @spoilers.is_fresh(person, name)
    and (active.all.is_empty() or @kept_for(person, name, active) is none)
}

// The rest of this file is rules for the claims. They're written apart from the code above.

// The rule for an earmark's state, given the older ones that are active.
spec fn Hunt.state_after(self, earmark: Earmark, older: [Earmark]) -> EarmarkState {
  if @spoilers.knows_too_much(earmark.person, earmark.puzzle) { return :spent }
  if @is_done_with(earmark.puzzle) { return :resting }
  if @is_kept_from(earmark.person, earmark.puzzle, older) { :waiting } else { :active }
}

spec fn Hunt.is_done_with(self, name: Str) -> Bool {
  @puzzles.get(name) is some(puzzle) and puzzle.verdict() is :passed | :withdrawn
}

// Whether `earmarks` keep `person` for another puzzle that's related to the one called `name`.
spec fn Hunt.is_kept_from(self, person: Str, name: Str, earmarks: [Earmark]) -> Bool {
  any earmark in earmarks {
    earmark.person == person
      and earmark.puzzle != name
      and @spoilers.share_an_answer(earmark.puzzle, name)
  }
}

spec fn Hunt.active_among(self, earmarks: [Earmark]) -> [Earmark] {
  newest = earmarks.last() else return []
  older = @active_among(earmarks[..earmarks.size - 1])
  if @state_after(newest, older) is :active { older + [newest] } else { older }
}

spec fn Hunt.active_earmarks(self) -> [Earmark] { @active_among(@earmarks) }

spec fn Hunt.is_earmarked(self, person: Str, puzzle: Str) -> Bool {
  @active_earmarks().has(Earmark { person, puzzle })
}

// Whether the puzzle called `name` has lost `person`, to a spoiler or to another puzzle's earmark.
spec fn Hunt.has_lost(self, person: Str, name: Str) -> Bool {
  @spoilers.knows_too_much(person, name) or @is_kept_from(person, name, @active_earmarks())
}

spec fn Hunt.may_earmark(self, person: Str, puzzle: Str) -> Bool {
  @puzzles.has(puzzle) and @volunteers.has(person) and not @has_lost(person, puzzle)
}

// Whether `listed` has just those of `earmarks` that are for `puzzle`, in order, with their states.
spec fn Hunt.are_listed(self, listed: [ListedEarmark], puzzle: Str, earmarks: [Earmark]) -> Bool {
  newest = earmarks.last() else return listed.size == 0
  older = earmarks[..earmarks.size - 1]
  if newest.puzzle != puzzle { return @are_listed(listed, puzzle, older) }

  listed.last() is some(last)
    and last.person == newest.person
    and last.state == @state_after(newest, @active_among(older))
    and @are_listed(listed[..listed.size - 1], puzzle, older)
}
