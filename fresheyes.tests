const noon = Moment.from_seconds(1_800_000_000)
const pairs = Policy { group_size: 2 }

// Returns a hunt whose volunteers are free for the next ten hours.
fn hunt_with(people: Str) -> Hunt {
  var hunt = Hunt.new()
  for person in people.words() { hunt.set_availability(person, :free_until(noon + 10h)) }
  hunt
}

fn Hunt.add_draft(edit self, name: Str, policy: Policy = pairs) {
  @add_puzzle(name, [], policy, noon)
  _ = @submit_draft(name)
}

// Forms a group at noon, and returns it as in "maze: ann bo".
fn Hunt.next(edit self) -> Text {
  group = @form_group(noon) else return "nobody"
  "{group.test.puzzle}: {group.members.join(" ")}"
}

// Ends a test at one o'clock.
fn Hunt.finish(edit self, puzzle: Str, number: Size, outcome: Outcome = :solved) -> Verdict {
  @report_result(TestId { puzzle, number }, outcome, noon + 1h)
}

test "a draft goes to one new group after another, until it passes" {
  var hunt = hunt_with("ann bo cy di ed flo")
  hunt.add_puzzle("maze", [], pairs, noon)
  expect hunt.next() == "nobody"

  expect hunt.submit_draft("maze") == 1
  expect hunt.next() == "maze: ann bo" and hunt.next() == "nobody"
  expect hunt.finish("maze", 0) == :needs_test
  expect hunt.next() == "maze: cy di"
  expect hunt.finish("maze", 1) == :passed
  expect hunt.next() == "nobody"
}

test "a revision goes to people who saw no earlier version" {
  var hunt = hunt_with("ann bo cy di")
  hunt.add_draft("maze")
  expect hunt.next() == "maze: ann bo"
  expect hunt.finish("maze", 0, :broken) == :needs_revision
  expect hunt.next() == "nobody"

  expect hunt.submit_draft("maze") == 2
  expect hunt.form_group(noon)
    == Assignment { test: TestId { puzzle: "maze", number: 1 }, version: 2, members: ["cy", "di"] }
}

test "authors and spoiled people are left out, even if they volunteer later or leave and return" {
  var hunt = hunt_with("ann")
  hunt.add_puzzle("maze", ["bo"], pairs, noon)
  _ = hunt.submit_draft("maze")
  hunt.report_spoiler("ann", "maze", noon)
  hunt.report_spoiler("cy", "maze", noon)
  hunt.remove_volunteer("ann")

  for person in "ann bo cy di ed".words() { hunt.set_availability(person, :free_until(noon + 2h)) }
  expect hunt.next() == "maze: di ed"
}

test "whoever wrote a final isn't asked to test its feeder" {
  var hunt = hunt_with("ann bo cy di ed flo gus hal ivy jo kit")
  hunt.add_draft("maze")
  hunt.add_puzzle("final", ["ann"], pairs, noon)
  hunt.link("final", "maze")
  expect not hunt.is_fresh("ann", "maze")
  expect hunt.next() == "maze: bo cy"
  expect not hunt.is_fresh("bo", "final") and hunt.is_fresh("di", "final")
}

test "a group needs enough people who are free for a whole session" {
  var hunt = hunt_with("ann bo cy di")
  hunt.add_draft("maze")
  hunt.set_availability("ann", :away)
  hunt.set_availability("bo", :free_until(noon + 59m))
  hunt.remove_volunteer("cy")
  expect hunt.next() == "nobody"

  hunt.set_availability("bo", :free_until(noon + 60m))
  expect hunt.next() == "maze: bo di"
}

test "nobody is in two groups at once, and those who have seen least go first" {
  var hunt = hunt_with("ann bo cy")
  hunt.add_draft("maze", Policy { ..pairs, required_solves: 1 })
  hunt.add_draft("riddle")
  expect hunt.next() == "maze: ann bo" and hunt.next() == "nobody"
  expect hunt.finish("maze", 0) == :passed
  expect hunt.next() == "riddle: cy ann"
}

test "a puzzle that can't be staffed doesn't hold up the next" {
  var hunt = hunt_with("ann bo")
  hunt.add_draft("maze", Policy { group_size: 3 })
  hunt.add_draft("riddle")
  expect hunt.next() == "riddle: ann bo"
}

test "a report that makes no sense is refused" {
  var hunt = hunt_with("ann bo")
  hunt.add_draft("maze")
  expect hunt.add_puzzle("maze", [], pairs, noon) fails :duplicate_puzzle("maze")
  expect hunt.link("maze", "mace") fails :unknown_puzzle("mace")
  expect hunt.link("mace", "maze") fails :unknown_puzzle("mace")
  expect hunt.set_policy("mace", pairs) fails :unknown_puzzle("mace")
  expect hunt.submit_draft("mace") fails :unknown_puzzle("mace")
  expect hunt.report_spoiler("ann", "mace", noon) fails :unknown_puzzle("mace")
  expect hunt.is_fresh("ann", "mace") fails :unknown_puzzle("mace")
  expect hunt.verdict("mace") fails :unknown_puzzle("mace")

  id = TestId { puzzle: "maze", number: 0 }
  expect hunt.report_result(id, :solved, noon) fails :unknown_test(_)
  expect hunt.next() == "maze: ann bo"
  expect hunt.report_result(id, :solved, noon - 1s) fails :ends_before_start(_)
  expect hunt.report_result(id, :solved, noon) == :needs_test
  expect hunt.report_result(id, :solved, noon) fails :already_finished(_)
}
