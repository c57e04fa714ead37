// Sets up hunts and reports on them, for all the other tests. A time that's a number is in minutes
// from noon.
import ../fresheyes { Assignment, Hunt, TestId }
import ../src/policy { Policy }
import ../src/puzzle { Advice, Verdict }
import ../src/test_record { Outcome }

pub const noon = Moment.from_seconds(1_800_000_000)

pub fn minute(minutes: Int) -> Moment { noon + 1m * minutes }

pub const pairs = Policy { group_size: 2 }

// A puzzle with this policy needs two people, and no more.
pub const one_pair = Policy { group_size: 2, required_solves: 1, spare_groups: 0 }

// The first two tests of a puzzle called f.
pub const first = TestId { puzzle: "f", number: 0 }
pub const second = TestId { puzzle: "f", number: 1 }

// Returns this many names, as in "v1 v2 v3".
pub fn numbered(people: Size) -> Text { List.filled_by(people, i => "v{i + 1}").join(" ") }

// Returns a hunt with no puzzles, whose volunteers are free for the next ten hours.
pub fn hunt_with(people: Str) -> Hunt {
  var hunt = Hunt.new()
  for person in people.words() { hunt.set_availability(person, :free_until(noon + 10h)) }
  hunt
}

// Takes finals as in "a: f g, b: f", where a uses the answers of f and g. The finals are added
// first, and nothing has a draft yet. The volunteers are v1, v2 and so on.
pub fn hunt_of(finals: Str, people: Size) -> Hunt {
  var hunt = hunt_with(numbered(people)), names = List<Text>(), links = List<(Text, Text)>()
  for part in finals.split(',') {
    (final, feeders) = part.trim().cut(':')
    names.push(final)
    for feeder in (feeders else panic("a final has feeders")).words() {
      links.push((final, feeder))
    }
  }

  for (_, feeder) in links { names.push_unique(feeder) }
  for name in names { hunt.add_puzzle(name, [], Policy {}, noon) }
  for (final, feeder) in links { hunt.link(final, feeder) }
  hunt
}

// Returns a hunt whose only puzzle is f, which v1, v2 and v3 began testing at noon.
pub fn hunt_under_way(people: Size) -> Hunt {
  var hunt = hunt_with(numbered(people))
  add_draft(edit hunt, "f")
  expect next(edit hunt) == "f: v1 v2 v3"
  hunt
}

// Returns a 5 by 5 grid of feeders with a final for each row and column, and the puzzles' names.
// All of them have drafts.
pub fn grid_hunt(people: Size) -> (Hunt, List<Text>) {
  var rows = List<Text>(), columns = List<Text>(), names = List<Text>()
  for i in 0..5 {
    row = List.filled_by(5, j => "f{i}{j}")
    rows.push("row{i}: {row.join(" ")}")
    columns.push("column{i}: {List.filled_by(5, j => "f{j}{i}").join(" ")}")
    names += row + ["row{i}", "column{i}"]
  }

  var hunt = hunt_of((rows + columns).join(", "), people)
  submit_drafts(edit hunt, names.join(" "))
  (hunt, names)
}

// Adds a puzzle that has a draft.
pub fn add_draft(edit hunt: Hunt, name: Str, policy: Policy = Policy {}) {
  hunt.add_puzzle(name, [], policy, noon)
  _ = hunt.submit_draft(name)
}

// Adds a final that has no draft yet.
pub fn add_final(edit hunt: Hunt, name: Str, feeders: Str, policy: Policy = Policy {}) {
  hunt.add_puzzle(name, [], policy, noon)
  for feeder in feeders.words() { hunt.link(name, feeder) }
}

pub fn submit_drafts(edit hunt: Hunt, names: Str) {
  for name in names.words() { _ = hunt.submit_draft(name) }
}

// Forms a group, and returns it as in "f: v1 v2 v3", or "nobody".
pub fn next(edit hunt: Hunt, at: Int = 0) -> Text { described(hunt.form_group(minute(at))) }

// Does the same at noon, and has the group solve its puzzle at once.
pub fn play(edit hunt: Hunt) -> Text {
  formed = hunt.form_group(noon)
  if formed is some(group) { _ = hunt.report_result(group.test, :solved, noon) }
  described(formed)
}

// Plays until no more groups can be formed, and returns those that were.
pub fn play_out(edit hunt: Hunt) -> List<Text> {
  var groups = List<Text>()
  loop {
    group = play(edit hunt)
    if group == "nobody" { return groups }
    groups.push(group)
  }
}

fn described(formed: Assignment?) -> Text {
  group = formed else return "nobody"
  "{group.test.puzzle}: {group.members.join(" ")}"
}

// Reports how one of a puzzle's tests ended.
pub fn finish(
  edit hunt: Hunt,
  puzzle: Str,
  number: Size,
  outcome: Outcome = :solved,
  at: Int = 60,
) -> Verdict {
  hunt.report_result(TestId { puzzle, number }, outcome, minute(at))
}

// Reports a solve of f.
pub fn solve(edit hunt: Hunt, number: Size, at: Int) -> Verdict {
  finish(edit hunt, "f", number, :solved, at)
}

// Makes a swap in the first test of f, and returns its members, as in "v1 v5 v3".
pub fn replace_member(edit hunt: Hunt, leaver: Str, newcomer: Str, at: Int) -> Text {
  hunt.swap(first, leaver, newcomer, minute(at)).members.join(" ")
}

// Returns the advice for each running test.
pub fn advice(hunt: Hunt, at: Int) -> List<Advice> {
  hunt.running_tests(minute(at)).map(test => test.advice)
}

// Returns each final's fresh and needed people, as in "a 15/24, b 4/13".
pub fn reserves(hunt: Hunt) -> Text {
  hunt.reserves().map(it => "{it.puzzle} {it.fresh}/{it.needed}").join(", ")
}
