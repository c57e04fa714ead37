// Starts the first test of a puzzle called f and reports on it, for the tests beside this file.
// Times are minutes.
import ../fresheyes { Hunt, TestId }
import ../src/puzzle { Advice, Policy, Verdict }
import ./hunts { noon }

pub const first = TestId { puzzle: "f", number: 0 }

pub fn minute(minutes: Int) -> Moment { noon + 1m * minutes }

// Returns a hunt in which v1, v2 and v3 began the first test of f at minute 0.
pub fn hunt_under_way(people: Int) -> Hunt {
  var hunt = Hunt.new()
  for person in 1..=people { hunt.set_availability("v{person}", :free_until(noon + 24h)) }
  add_draft(edit hunt, "f")
  expect next(edit hunt, 0) == "f: v1 v2 v3"
  hunt
}

pub fn add_draft(edit hunt: Hunt, name: Str) {
  hunt.add_puzzle(name, [], Policy {}, noon)
  _ = hunt.submit_draft(name)
}

// Forms a group, and returns it as in "f: v1 v2 v3".
pub fn next(edit hunt: Hunt, at: Int) -> Text {
  group = hunt.form_group(minute(at)) else return "nobody"
  "{group.test.puzzle}: {group.members.join(" ")}"
}

// Makes a swap in the first test of f, and returns its members, as in "v1 v5 v3".
pub fn step_in(edit hunt: Hunt, newcomer: Str, leaver: Str, at: Int) -> Text {
  hunt.swap(first, leaver, newcomer, minute(at)).members.join(" ")
}

pub fn solve(edit hunt: Hunt, number: Size, at: Int) -> Verdict {
  hunt.report_result(TestId { puzzle: "f", number }, :solved, minute(at))
}

pub fn advice(hunt: Hunt, at: Int) -> Advice? {
  hunt.running_tests(minute(at)).first_where(it => it.group.test == first)?.advice
}
