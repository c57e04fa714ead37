// A test's marks, which say when its members came to know too much. An older save may also have
// given it a mark with no name, and only this file reads that. To `any_mark` and `has_mark_where`,
// it's just one more mark, whose person is none.
part of test_record

// Records that `person` has known too much since `at`, if they were a member then or later.
pub fn Test.mark(edit self, person: Str, at: Moment) {
  claim identical(self, Test { ..old self, marks: @marks })
    and @is_marked_from(old self, person, at)

  // What someone learns after leaving does the test no harm.
  left_later = @swaps.any(swap => swap.leaver == person and at <= swap.at)
  if @members.has(person) or left_later { @marks[person] = min(@marks.get(person) else at, at) }
}

// Whether someone knew too much by the time the test ended, or does so far if it's running.
pub fn Test.is_spoiled(self) -> Bool {
  claim result == if @ending is some(ending) { @is_marked_by(ending.at) } else { @is_marked() }

  @any_mark((person, since) => {
    not @is_over_before(since) and not (person is some(member) and @ended_without(member))
  })
}

// Whether a running test would still be spoiled, if `leaver` left it at this time.
pub fn Test.is_spoiled_without(self, leaver: Str, at: Moment) -> Bool {
  claim result == @has_mark_that_outlasts(leaver, at)

  @any_mark((person, since) => person != leaver or since <= at)
}

fn Test.any_mark(self, harms: fn(Str?, Moment) -> Bool) -> Bool {
  (@unnamed_mark is some(since) and harms(none, since))
    or @marks.any((person, since) => harms(person, since))
}

// The rest of this file is rules for the claims. They're written apart from the code above.

spec fn Test.has_mark_where(self, fits: fn(Str?, Moment) -> Bool) -> Bool {
  (@unnamed_mark is some(since) and fits(none, since))
    or any person, since in @marks { fits(person, since) }
}

// `restore` runs this rule, and can't run one that takes a closure, so it names both kinds itself.
pub spec fn Test.is_marked(self) -> Bool { @unnamed_mark is not none or @marks.size > 0 }

// Whether, by `time`, someone had known too much while they were a member.
pub spec fn Test.is_marked_by(self, time: Moment) -> Bool {
  @has_mark_where((person, since) => {
    since <= time and not (person is some(member) and @steps_in_after(member, time))
  })
}

// Whether the test has any harm besides what `leaver` saw after this time.
pub spec fn Test.has_mark_that_outlasts(self, leaver: Str, at: Moment) -> Bool {
  @has_mark_where((person, since) => not (person == leaver and since > at))
}

// Whether `person` is marked from `at` or earlier.
pub spec fn Test.has_mark(self, person: Str, at: Moment) -> Bool {
  @marks.get(person) is some(since) and since <= at
}

// Whether each mark that `earlier` had is still here, unless its person had left by its time.
pub spec fn Test.keeps_marks_of(self, earlier: Test) -> Bool {
  @unnamed_mark == earlier.unnamed_mark and every person, at in earlier.marks {
    if @keeps_until(person, at) { @has_mark(person, at) }
  }
}

// Whether the marks are those of `was`, with `person` marked from `at` if they took the test and
// hadn't left.
pub spec fn Test.is_marked_from(self, was: Test, person: Str, at: Moment) -> Bool {
  every who: Person {
    if who == person and was.keeps_until(person, at) {
      @marks.get(who) == min(was.marks.get(who) else at, at)
    } else {
      @marks.get(who) == was.marks.get(who)
    }
  }
}
