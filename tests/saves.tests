// Checks that a save brings back its hunt, whichever build wrote it, and that a damaged one is
// refused.
import bytes { Bytes }
import crc
import ../fresheyes { Availability, Earmark, Hunt, TestId }
import ../src/puzzle { Puzzle, Verdict }
import ../src/spoilers { Person, PuzzleName, Spoilers }
import ./helpers {
  add_draft, add_final, advice, finish, hunt_with, next, noon, one_pair, pairs, replace_member,
  solve,
}

const first_maze = TestId { puzzle: "maze", number: 0 }

fn hunt_in_progress() -> Hunt {
  var hunt = hunt_with("ann bo cy di ed flo gus")
  add_draft(edit hunt, "maze", pairs)
  add_final(edit hunt, "final", "maze", one_pair)
  hunt.report_spoiler("cy", "final", noon)
  expect next(edit hunt) == "maze: ann bo"
  _ = hunt.report_hint(first_maze, noon + 20m)
  hunt
}

test "a restored hunt carries on where it left off" {
  hunt = hunt_in_progress()
  var restored = Hunt.restore(hunt.save())
  expect restored == hunt
  expect finish(edit restored, "maze", 0) == :needs_test
  expect next(edit restored) == "maze: di ed"
}

test "a save that's cut short or has any bit changed is refused" {
  var hunt = hunt_with("ann bo")
  add_draft(edit hunt, "maze", pairs)
  hunt.report_spoiler("cy", "maze", noon)
  expect next(edit hunt) == "maze: ann bo"

  saved = hunt.save()
  for at in 0..saved.size {
    expect Hunt.restore(saved[..at]) fails :unreadable_save
    for bit in 0..8 {
      var damaged = copy saved
      damaged[at] ^= u8(1 << bit)
      expect Hunt.restore(damaged) fails :unreadable_save
    }
  }
}

// An earlier build wrote this. Don't write it again, since editors have saves like it.
const first_format: [u8] = embed "first_format.saved"

test "a hunt that an earlier build saved is restored" {
  expect Hunt.restore(first_format) == hunt_in_progress()
}

test "a test that an earlier build saved can have a swap" {
  var hunt = Hunt.restore(first_format)
  expect hunt.swap(first_maze, "ann", "di", noon + 25m).members == ["di", "bo"]
}

// An earlier build wrote this. Don't write it again, since editors have saves like it. In it, g was
// sent back for two solves that each came a minute before a hint. f needs one solve, and v7, v1 and
// v2 have been testing it since 60. v1 saw its answer at 71.
const unnamed_marks: [u8] = embed "unnamed_marks.saved"

test "an older save's hints are judged by their dates" {
  expect Hunt.restore(unnamed_marks).verdict("g") == :passed
}

test "an older save's spoiler still harms its test, from the time that it was seen" {
  var hunt = Hunt.restore(Hunt.restore(unnamed_marks).save())
  expect advice(hunt, 72) == [:call_off]
  expect replace_member(edit hunt, each("v1", "v2"), "v3", 70) fails :should_be_called_off(_)

  (at, verdict) = each((70, Verdict.passed), (71, Verdict.needs_test))
  expect solve(edit hunt, 0, at) == verdict
}

// Is saved just as a Hunt is, but keeps none of its rules.
data Forgery {
  puzzles: Map<PuzzleName, Puzzle>,
  volunteers: Map<Person, Availability>,
  spoilers: Spoilers,
  earmarks: List<Earmark>,
}

Forgery is Bytes

fn forgery_of(hunt: Hunt) -> Forgery {
  saved = hunt.save()
  bytes.try_decode<Forgery>(saved[..saved.size - 4]) else panic("a Forgery has a Hunt's fields")
}

fn Forgery.save(self) -> List<u8> {
  var saved = bytes.encode(self)
  saved.put_le32(crc.crc32(0, saved))
  saved
}

test "a forgery is saved just as its hunt is" {
  var hunt = hunt_in_progress()
  hunt.earmark("gus", "final")
  expect forgery_of(hunt).save() == hunt.save()
}

test "a save that has lost a tester's sighting is refused, even with the right checksum" {
  var forgery = forgery_of(hunt_in_progress())
  expect Hunt.restore(forgery.save()) succeeds

  forgery.spoilers = Spoilers.new()
  expect Hunt.restore(forgery.save()) fails :unreadable_save
}

test "a save that has lost a leaver's sighting is refused" {
  var hunt = hunt_in_progress()
  _ = hunt.swap(first_maze, "ann", "di", noon + 25m)
  var forgery = Forgery { ..forgery_of(hunt), spoilers: Spoilers.new() }
  forgery.spoilers.expose_all(["bo", "di"], "maze", noon)
  expect Hunt.restore(forgery.save()) fails :unreadable_save

  forgery.spoilers.expose("ann", "maze", noon)
  expect Hunt.restore(forgery.save()) succeeds
}
