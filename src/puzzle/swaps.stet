// Records a swap in one of a puzzle's tests, and says whether the test could then count.
part of puzzle

pub fn Puzzle.note_swap(edit self, number: Size, take swap: Swap) {
  require number < @tests.size
  proved require number == @tests.size - 1
  proved require every test in @tests { not test.has_had(swap.newcomer) }
  proved require @tests[number].members.has(swap.leaver)
  proved require every past in @tests[number].swaps { swap.at >= past.at }
  claim @is_swapped_from(old self, number, swap)
  claim if (old @tests)[number].ending is none { @includes(old self) }
  claim if (old self).is_live_without(number, swap.leaver, swap.at) { @could_count(@tests[number]) }

  edit test = @tests[number]
  test.members =
    test.members.map(member => if member == swap.leaver { swap.newcomer } else { member })
  test.marks.retain((person, at) => person != swap.leaver or at <= swap.at)
  test.swaps.push(swap)
}

// Whether a test would be live, if `leaver` left it at this time. One that a later test has taken
// over from stays as it is, or the puzzle would have two.
pub fn Puzzle.is_live_without(self, number: Size, leaver: Str, at: Moment) -> Bool {
  require number < @tests.size
  claim result == (@could_count(@tests[number]) or @is_saved_by_swap(number, leaver, at))

  test = @tests[number]
  number == @tests.size - 1 and @is_wanted(test) and not test.is_spoiled_without(leaver, at)
}

// The rest of this file is rules for the claims. They're written apart from the code above.

// Whether this is `earlier`, apart from `swap` in one of its tests.
pub spec fn Puzzle.is_swapped_from(self, earlier: Puzzle, number: Size, swap: Swap) -> Bool {
  was = earlier.tests.get(number) else return false
  test = @tests.get(number) else return false
  test.is_swapped_from(was, swap)
    and @is_made_of(
      earlier.policy,
      earlier.version,
      earlier.is_withdrawn,
      earlier.tests.with_item_at(number, test),
    )
}

// Whether a test's only harm is what `leaver` saw after this time, and no later test has started.
pub spec fn Puzzle.is_saved_by_swap(self, number: Size, leaver: Str, at: Moment) -> Bool {
  test = @tests.get(number) else return false
  @could_count_if_unmarked(test)
    and not test.has_mark_that_outlasts(leaver, at)
    and number == @tests.size - 1
}
