// A test's marks, which say when its members came to know too much.
part of test_record

pub fn Test.is_spoiled(self) -> Bool {
  claim result
    == if @ending is some(ending) {
      @is_marked_by(ending.at)
    } else {
      @spoiled_at is not none or @marks.size > 0
    }

  (@spoiled_at is some(since) and not @is_over_before(since))
    or @marks.any((person, since) => not @is_over_before(since) and not @ended_without(person))
}

// The rest of this file is rules for the claims. They're written apart from the code above.

pub spec fn Test.has_mark(self, person: Str, at: Moment) -> Bool {
  @marks.get(person) is some(since) and since <= at
}

// Whether, by `time`, someone had known too much while they were a member.
pub spec fn Test.is_marked_by(self, time: Moment) -> Bool {
  (@spoiled_at is some(since) and since <= time)
    or any person, since in @marks { since <= time and not @steps_in_after(person, time) }
}
