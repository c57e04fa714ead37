// Checks that someone can step in for a member who drops out.
import ../fresheyes { Assignment, Earmark, Hunt, TestId }
import ../src/policy { Policy }
import ../src/puzzle { Verdict }
import ./helpers {
  add_draft, advice, first, hunt_of, hunt_under_way, minute, next, noon, replace_member, solve,
  submit_drafts,
}

test "a newcomer takes the leaver's place, and neither is fresh again" {
  var hunt = hunt_under_way(7)
  group = Assignment { test: first, version: 1, members: ["v1", "v5", "v3"] }
  expect hunt.swap(first, "v2", "v5", minute(10)) == group
  expect hunt.running_tests(minute(10)).map(it => it.group) == [group]
  expect not hunt.is_fresh("v2", "f") and not hunt.is_fresh("v5", "f")

  expect solve(edit hunt, 0, 30) == :needs_test
  expect next(edit hunt, 30) == "f: v4 v6 v7"
  expect solve(edit hunt, 1, 60) == :passed
}

test "the leaver may test another puzzle, while the newcomer is busy" {
  var hunt = hunt_under_way(6)
  expect replace_member(edit hunt, "v1", "v4", 10) == "v4 v2 v3"
  add_draft(edit hunt, "g")
  expect next(edit hunt, 10) == "g: v5 v6 v1"
  expect hunt.verdict("f") == :being_tested
}

test "a swap neither puts off a hint nor forgets one, and a newcomer may leave in turn" {
  var hunt = hunt_under_way(11)
  expect replace_member(edit hunt, "v1", "v4", 15) == "v4 v2 v3"
  expect advice(hunt, 19) == [:carry_on] and advice(hunt, 20) == [:give_hint]
  _ = hunt.report_hint(first, minute(20))
  expect replace_member(edit hunt, "v4", "v5", 25) == "v5 v2 v3"

  expect solve(edit hunt, 0, 30) == :needs_test
  expect next(edit hunt, 30) == "f: v6 v7 v8" and solve(edit hunt, 1, 40) == :needs_test
  expect next(edit hunt, 40) == "f: v9 v10 v11" and solve(edit hunt, 2, 50) == :passed
}

test "the leaver may read the solution" {
  var hunt = hunt_under_way(7)
  _ = replace_member(edit hunt, "v2", "v4", 10)
  hunt.report_spoiler("v2", "f", minute(11))
  expect advice(hunt, 12) == [:carry_on]
  expect solve(edit hunt, 0, 30) == :needs_test
  expect next(edit hunt, 30) == "f: v5 v6 v7" and solve(edit hunt, 1, 60) == :passed
}

test "a newcomer who sees the answer spoils the test, and no swap from then on saves it" {
  var hunt = hunt_under_way(7)
  _ = replace_member(edit hunt, "v2", "v4", 10)
  hunt.report_spoiler("v4", "f", minute(11))
  expect advice(hunt, 12) == [:call_off]
  expect replace_member(edit hunt, "v4", "v5", each(11, 12)) fails :should_be_called_off(_)
  expect replace_member(edit hunt, "v4", "v5", 10) == "v1 v5 v3"
}

test "a newcomer has to be a fresh volunteer, in no test and free for a session" {
  var hunt = hunt_under_way(9)
  add_draft(edit hunt, "g")
  expect next(edit hunt, 0) == "g: v4 v5 v6"
  hunt.report_spoiler("v7", "f", noon)
  hunt.set_availability("v8", :away)
  hunt.set_availability("v9", :free_until(minute(69)))

  before = copy hunt
  for person in ["v1", "v2", "v7"] {
    expect replace_member(edit hunt, "v1", person, 10) fails :not_fresh(Earmark { puzzle: "f", .. })
  }

  expect replace_member(edit hunt, "v1", "v4", 10) fails :busy("v4")
  expect replace_member(edit hunt, "v1", "v8", 10) fails :not_free("v8")
  expect replace_member(edit hunt, "v1", "v9", 10) fails :not_free("v9")
  expect replace_member(edit hunt, "v1", "v10", 10) fails :not_a_volunteer("v10")
  expect hunt == before
  expect replace_member(edit hunt, "v1", "v9", 9) == "v9 v2 v3"
}

test "a refused swap gives the first reason that fits, in words" {
  var hunt = hunt_under_way(8)
  hunt.set_availability("v7", :away)
  add_draft(edit hunt, "g")
  expect next(edit hunt) == "g: v4 v5 v6"

  (leaver, newcomer, at, message) = each(
    ("v1", "v8", -1, "test 0 of f can't have a swap before its start or its last swap"),
    ("v8", "v7", 5, "v8 isn't a member of the group"),
    ("v1", "v9", 5, "v9 isn't a volunteer"),
    ("v1", "v2", 5, "v2 isn't fresh for f"),
    ("v1", "v4", 5, "v4 is in a running test"),
    ("v1", "v7", 5, "v7 isn't free for a whole session"),
  )

  answer = replace_member(edit hunt, leaver, newcomer, at) catch problem { "{problem}" }
  expect answer == message
}

test "swaps survive a restart, and the leaver needn't be a volunteer" {
  var hunt = hunt_under_way(6)
  hunt.remove_volunteer("v3")
  _ = replace_member(edit hunt, "v3", "v4", 10)
  hunt = Hunt.restore(hunt.save())
  expect hunt.running_tests(minute(10))[0].group.members == ["v1", "v2", "v4"]

  expect replace_member(edit hunt, "v3", "v5", 11) fails :not_a_member("v3")
  expect replace_member(edit hunt, "v1", "v5", 9) fails :swap_too_early(_)
  expect replace_member(edit hunt, "v1", "v5", 10) == "v5 v2 v4"
  expect replace_member(edit hunt, "v2", "v1", 12) fails :not_fresh(_)
  _ = solve(edit hunt, 0, 30)
  expect replace_member(edit hunt, "v2", "v6", 30) fails :already_finished(_)
}

test "a swap needs a test that has started, and can still count" {
  var hunt = hunt_under_way(4)
  unknown = each(TestId { puzzle: "f", number: 1 }, TestId { puzzle: "g", number: 0 })
  expect hunt.swap(unknown, "v1", "v4", noon) fails :unknown_test(_)
  expect replace_member(edit hunt, "v1", "v4", -1) fails :swap_too_early(_)

  if each(true, false) { hunt.withdraw("f") } else { _ = hunt.submit_draft("f") }
  expect replace_member(edit hunt, "v1", "v4", 0) fails :should_be_called_off(_)
}

test "a late spoiler or link undoes a solve if the leaver knew too much by the time they left" {
  var hunt = hunt_under_way(4)
  hunt.set_policy("f", Policy { required_solves: 1 })
  hunt.add_puzzle("g", [], Policy {}, noon)
  _ = replace_member(edit hunt, "v2", "v4", 10)
  expect solve(edit hunt, 0, 30) == :passed
  hunt = Hunt.restore(hunt.save())

  (seen_at, verdict) = each((9, Verdict.needs_test), (10, Verdict.needs_test), (11, Verdict.passed))
  is_link_first = each(true, false)
  if is_link_first { hunt.link("g", "f") }
  hunt.report_spoiler("v2", each("f", "g"), minute(seen_at))
  if not is_link_first { hunt.link("g", "f") }
  expect hunt.verdict("f") == verdict
}

// Starts the first test of f, in a hunt that has these finals.
fn hunt_with_finals(finals: Str, people: Size) -> Hunt {
  var hunt = hunt_of(finals, people)
  submit_drafts(edit hunt, "f")
  expect next(edit hunt, 0) == "f: v1 v2 v3"
  hunt
}

test "nobody steps in who's earmarked for a related puzzle, until they're released" {
  var hunt = hunt_with_finals("m: f, other: g", 20)
  for puzzle in ["m", "other"] { hunt.earmark("v4", puzzle) }
  expect replace_member(edit hunt, "v1", "v4", 0) fails :earmarked_elsewhere(Earmark {
    person: "v4",
    puzzle: "m",
  })

  hunt.release_earmark("v4", "m")
  expect replace_member(edit hunt, "v1", "v4", 0) == "v4 v2 v3"
}

test "a swap in a feeder's test leaves a final all that it needs" {
  var hunt = hunt_with_finals("m: f g", 16)
  expect replace_member(edit hunt, "v1", "v4", 0) == "v4 v2 v3"
  expect replace_member(edit hunt, "v2", "v5", 0) fails :held_back_for("m")

  // Someone whom the final has already lost costs it nothing, even though it's then short.
  if each(true, false) { hunt.earmark("v5", "f") } else { hunt.report_spoiler("v5", "g", noon) }
  expect replace_member(edit hunt, "v2", "v5", 0) == "v4 v5 v3"
  expect hunt.reserves()[0].fresh == 11
}

test "a swap in a final's test may use another's spare groups, but not its minimum" {
  var hunt = hunt_with_finals("f: g, m: g", 10)
  expect replace_member(edit hunt, "v1", "v4", 0) == "v4 v2 v3"
  expect replace_member(edit hunt, "v2", "v5", 0) fails :held_back_for("m")
}

test "a swap in a final's test may use that final's last fresh person" {
  var hunt = hunt_with_finals("f: g", 4)
  expect replace_member(edit hunt, "v1", "v4", 0) == "v4 v2 v3"
}
