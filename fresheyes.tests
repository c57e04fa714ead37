import ./tests/helpers {
  add_draft, add_final, advice, finish, hunt_with, next, noon, one_pair, pairs,
}

const first_maze = TestId { puzzle: "maze", number: 0 }

test "a draft goes to one new group after another, until it passes" {
  var hunt = hunt_with("ann bo cy di ed flo")
  hunt.add_puzzle("maze", [], pairs, noon)
  expect next(edit hunt) == "nobody"

  expect hunt.submit_draft("maze") == 1
  expect next(edit hunt) == "maze: ann bo" and next(edit hunt) == "nobody"
  expect finish(edit hunt, "maze", 0) == :needs_test
  expect next(edit hunt) == "maze: cy di"
  expect finish(edit hunt, "maze", 1) == :passed
  expect next(edit hunt) == "nobody"
}

test "a revision goes to people who saw no earlier version" {
  var hunt = hunt_with("ann bo cy di")
  add_draft(edit hunt, "maze", pairs)
  expect next(edit hunt) == "maze: ann bo"
  expect finish(edit hunt, "maze", 0, :broken) == :needs_revision
  expect next(edit hunt) == "nobody"

  expect hunt.submit_draft("maze") == 2
  expect hunt.form_group(noon)
    == Assignment { test: TestId { puzzle: "maze", number: 1 }, version: 2, members: ["cy", "di"] }
}

test "authors and spoiled people are left out, even if they volunteer later or leave and return" {
  var hunt = hunt_with("ann")
  hunt.add_puzzle("maze", ["bo"], pairs, noon)
  _ = hunt.submit_draft("maze")
  hunt.report_spoiler("ann", "maze", noon)
  hunt.report_spoiler("cy", "maze", noon)
  hunt.remove_volunteer("ann")

  for person in "ann bo cy di ed".words() { hunt.set_availability(person, :free_until(noon + 2h)) }
  expect next(edit hunt) == "maze: di ed"
}

test "whoever wrote a final isn't asked to test its feeder" {
  var hunt = hunt_with("ann bo cy di ed flo gus hal ivy jo kit")
  add_draft(edit hunt, "maze", pairs)
  hunt.add_puzzle("final", ["ann"], pairs, noon)
  hunt.link("final", "maze")
  expect not hunt.is_fresh("ann", "maze")
  expect next(edit hunt) == "maze: bo cy"
  expect not hunt.is_fresh("bo", "final") and hunt.is_fresh("di", "final")
}

test "a group needs enough people who are free for a whole session" {
  var hunt = hunt_with("ann bo cy di")
  add_draft(edit hunt, "maze", pairs)
  hunt.set_availability("ann", :away)
  hunt.set_availability("bo", :free_until(noon + 59m))
  hunt.remove_volunteer("cy")
  expect next(edit hunt) == "nobody"

  hunt.set_availability("bo", :free_until(noon + 60m))
  expect next(edit hunt) == "maze: bo di"
}

test "nobody is in two groups at once, and those who have seen least go first" {
  var hunt = hunt_with("ann bo cy")
  add_draft(edit hunt, "maze", Policy { ..pairs, required_solves: 1 })
  add_draft(edit hunt, "riddle", pairs)
  expect next(edit hunt) == "maze: ann bo" and next(edit hunt) == "nobody"
  expect finish(edit hunt, "maze", 0) == :passed
  expect next(edit hunt) == "riddle: cy ann"
}

test "a puzzle that can't be staffed doesn't hold up the next" {
  var hunt = hunt_with("ann bo")
  add_draft(edit hunt, "maze", Policy { group_size: 3 })
  add_draft(edit hunt, "riddle", pairs)
  expect next(edit hunt) == "riddle: ann bo"
}

test "a report that makes no sense is refused" {
  var hunt = hunt_with("ann bo")
  add_draft(edit hunt, "maze", pairs)
  expect hunt.add_puzzle("maze", [], pairs, noon) fails :duplicate_puzzle("maze")
  expect hunt.link("maze", "mace") fails :unknown_puzzle("mace")
  expect hunt.link("mace", "maze") fails :unknown_puzzle("mace")
  expect hunt.set_policy("mace", pairs) fails :unknown_puzzle("mace")
  expect hunt.submit_draft("mace") fails :unknown_puzzle("mace")
  expect hunt.report_spoiler("ann", "mace", noon) fails :unknown_puzzle("mace")
  expect hunt.is_fresh("ann", "mace") fails :unknown_puzzle("mace")
  expect hunt.withdraw("mace") fails :unknown_puzzle("mace")
  expect hunt.verdict("mace") fails :unknown_puzzle("mace")

  id = TestId { puzzle: "maze", number: 0 }
  for unknown in [id, TestId { puzzle: "mace", number: 0 }] {
    expect hunt.report_result(unknown, :solved, noon) fails :unknown_test(_)
    expect hunt.report_hint(unknown, noon) fails :unknown_test(_)
    expect hunt.report_progress(unknown, noon) fails :unknown_test(_)
  }

  expect next(edit hunt) == "maze: ann bo"
  expect hunt.report_result(id, :solved, noon - 1s) fails :ends_before_start(_)
  expect hunt.report_result(id, :solved, noon) == :needs_test
  expect hunt.report_result(id, :solved, noon) fails :already_finished(_)
}

test "a stuck group gets its hints one at a time, and is then told to give up" {
  var hunt = hunt_with("ann bo")
  add_draft(edit hunt, "maze", pairs)
  group = hunt.form_group(noon) else panic("two people are free")
  expect hunt.running_tests(noon + 20m - 1s) == [RunningTest { group, advice: :carry_on }]
  expect advice(hunt, 20) == [:give_hint]

  // The same report arrives twice.
  for _ in 0..2 { _ = hunt.report_hint(first_maze, noon + 25m) }
  expect advice(hunt, 44) == [:carry_on] and advice(hunt, 45) == [:give_hint]

  _ = hunt.report_hint(first_maze, noon + 45m)
  expect advice(hunt, 64) == [:carry_on] and advice(hunt, 65) == [:give_up]
  expect finish(edit hunt, "maze", 0, :gave_up) == :needs_test
  expect advice(hunt, 65).is_empty()
}

test "progress puts off a hint, in whatever order it's reported" {
  var hunt = hunt_with("ann bo")
  add_draft(edit hunt, "maze", pairs)
  expect next(edit hunt) == "maze: ann bo"
  hunt.report_progress(first_maze, noon + 15m)
  hunt.report_progress(first_maze, noon + 5m)
  expect advice(hunt, 34) == [:carry_on] and advice(hunt, 35) == [:give_hint]
  expect advice(hunt, -60) == [:carry_on]
}

test "a hint that's reported after the solve takes the pass back" {
  var hunt = hunt_with("ann bo")
  add_draft(edit hunt, "maze", Policy { ..pairs, required_solves: 1 })
  expect next(edit hunt) == "maze: ann bo"
  expect finish(edit hunt, "maze", 0) == :passed
  expect hunt.report_hint(first_maze, noon + 30m) == :needs_test
}

test "a test of a draft that has been replaced should be called off" {
  var hunt = hunt_with("ann bo cy di")
  add_draft(edit hunt, "maze", pairs)
  expect next(edit hunt) == "maze: ann bo"
  _ = hunt.submit_draft("maze")
  expect next(edit hunt) == "maze: cy di"
  expect advice(hunt, 0) == [:call_off, :carry_on]
}

test "a group with a member who is spoiled partway is replaced, and its solve doesn't count" {
  var hunt = hunt_with("ann bo cy di")
  add_draft(edit hunt, "maze", Policy { ..pairs, required_solves: 1 })
  expect next(edit hunt) == "maze: ann bo"
  hunt.report_spoiler("bo", "maze", noon + 5m)
  expect advice(hunt, 5) == [:call_off]
  expect finish(edit hunt, "maze", 0) == :needs_test
  expect next(edit hunt) == "maze: cy di"
}

test "a test is called off once another group has found a mistake in its draft" {
  var hunt = hunt_with("ann bo cy di")
  add_draft(edit hunt, "maze", pairs)
  expect next(edit hunt) == "maze: ann bo"
  hunt.report_spoiler("bo", "maze", noon)
  expect next(edit hunt) == "maze: cy di"

  expect finish(edit hunt, "maze", 0, :broken) == :needs_revision
  expect advice(hunt, 60) == [:call_off]
}

test "a spoiler undoes a solve unless it came afterward, whichever is reported first" {
  var hunt = hunt_with("ann bo")
  add_draft(edit hunt, "maze", Policy { ..pairs, required_solves: 1 })
  expect next(edit hunt) == "maze: ann bo"
  hunt.add_puzzle("final", [], pairs, noon)
  hunt.link("final", "maze")

  (seen_at, verdict) = each(
    (noon - 24h, Verdict.needs_test),
    (noon + 1h, Verdict.needs_test),
    (noon + 1h + 1s, Verdict.passed),
  )

  is_result_first = each(true, false)
  if is_result_first { expect finish(edit hunt, "maze", 0) == :passed }
  hunt.report_spoiler("ann", each("maze", "final"), seen_at)
  hunt.report_spoiler("ann", "maze", noon + 5h)
  if not is_result_first { _ = finish(edit hunt, "maze", 0) }
  expect hunt.verdict("maze") == verdict
}

test "a late link undoes the solve of whichever puzzle its testers saw second" {
  var hunt = hunt_with("ann bo")
  for name in ["maze", "final"] {
    add_draft(edit hunt, name, Policy { ..pairs, required_solves: 1 })
  }

  expect next(edit hunt) == "maze: ann bo" and finish(edit hunt, "maze", 0) == :passed
  second = hunt.form_group(noon + 2h) else panic("both people are free")
  expect hunt.report_result(second.test, :solved, noon + 3h) == :passed

  hunt.link("final", "maze")
  expect hunt.verdict("maze") == :passed and hunt.verdict("final") == :needs_test
}

test "a late link undoes a solve that ended just as its testers began the related puzzle" {
  var hunt = hunt_with("ann bo")
  for name in ["maze", "final"] {
    add_draft(edit hunt, name, Policy { ..pairs, required_solves: 1 })
  }

  expect next(edit hunt) == "maze: ann bo" and finish(edit hunt, "maze", 0) == :passed
  expect hunt.form_group(noon + 1h)?.members == ["ann", "bo"]

  hunt.link("final", "maze")
  expect hunt.verdict("maze") == :needs_test
}

test "a withdrawn puzzle isn't tested until it has a new draft" {
  var hunt = hunt_with("ann bo cy di")
  add_draft(edit hunt, "maze", pairs)
  expect next(edit hunt) == "maze: ann bo"
  hunt.withdraw("maze")
  expect advice(hunt, 0) == [:call_off]
  expect finish(edit hunt, "maze", 0, :called_off) == :withdrawn and next(edit hunt) == "nobody"

  _ = hunt.submit_draft("maze")
  expect next(edit hunt) == "maze: cy di"
}

test "feeders share the same testers, and leave a final its reserve until it passes" {
  var hunt = hunt_with("ann bo cy di")
  add_draft(edit hunt, "maze", pairs)
  add_draft(edit hunt, "riddle", pairs)
  add_final(edit hunt, "final", "maze riddle", one_pair)
  expect next(edit hunt) == "maze: ann bo" and next(edit hunt) == "nobody"
  expect finish(edit hunt, "maze", 0) == :needs_test
  expect next(edit hunt) == "riddle: ann bo" and next(edit hunt) == "nobody"
  expect hunt.reserves() == [Reserve { puzzle: "final", fresh: 2, needed: 2 }]

  _ = hunt.submit_draft("final")
  expect next(edit hunt) == "final: cy di" and finish(edit hunt, "final", 0) == :passed
  expect hunt.reserves().is_empty()
}

test "people who are spoiled for a final go first, even when there are plenty" {
  var hunt = hunt_with("ann bo cy di ed flo gus hal")
  add_draft(edit hunt, "maze", one_pair)
  add_draft(edit hunt, "riddle", one_pair)
  add_final(edit hunt, "final", "maze riddle", one_pair)
  hunt.report_spoiler("hal", "riddle", noon)
  expect next(edit hunt) == "maze: hal ann"
}

test "people who are held back may test unrelated puzzles" {
  var hunt = hunt_with("ann bo")
  add_draft(edit hunt, "maze", pairs)
  add_draft(edit hunt, "other", pairs)
  add_final(edit hunt, "final", "maze", one_pair)
  expect next(edit hunt) == "other: ann bo"
}

test "people who are away fill a reserve, but those who have left don't" {
  var hunt = hunt_with("ann bo")
  add_draft(edit hunt, "maze", pairs)
  add_final(edit hunt, "final", "maze", one_pair)
  for person in ["cy", "di"] { hunt.set_availability(person, :away) }
  hunt.remove_volunteer("di")
  expect next(edit hunt) == "nobody"

  hunt.set_availability("di", :away)
  expect next(edit hunt) == "maze: ann bo"
}

test "a reserve covers the solves to come and the spare groups" {
  var hunt = hunt_with("ann bo cy di ed flo")
  hunt.add_puzzle("maze", [], pairs, noon)
  add_final(edit hunt, "final", "maze", Policy {
    group_size: 2,
    required_solves: 2,
    spare_groups: 1,
  })

  expect hunt.reserves()[0].needed == 6

  _ = hunt.submit_draft("final")
  expect next(edit hunt) == "final: ann bo" and hunt.reserves()[0].needed == 4
  expect finish(edit hunt, "final", 0) == :needs_test and hunt.reserves()[0].needed == 4
  expect next(edit hunt) == "final: cy di" and hunt.reserves()[0].needed == 2
  expect finish(edit hunt, "final", 1, :broken) == :needs_revision
  expect hunt.reserves() == [Reserve { puzzle: "final", fresh: 2, needed: 6 }]
}

test "a final keeps people for the solve that a hinted group can no longer make" {
  var hunt = hunt_with("ann bo cy di")
  add_draft(edit hunt, "maze", pairs)
  add_final(edit hunt, "final", "maze", one_pair)
  _ = hunt.submit_draft("final")
  expect next(edit hunt) == "final: ann bo"

  _ = hunt.report_hint(TestId { puzzle: "final", number: 0 }, noon)
  expect next(edit hunt) == "nobody"
  expect finish(edit hunt, "final", 0) == :needs_test and next(edit hunt) == "final: cy di"
}

test "a final keeps people for the revision that a hinted group will lead to" {
  var hunt = hunt_with("ann bo cy di ed flo gus hal")
  add_draft(edit hunt, "maze", pairs)
  add_final(edit hunt, "final", "maze", Policy {
    ..pairs,
    spare_groups: 0,
    setbacks_before_revision: 1,
  })

  _ = hunt.submit_draft("final")
  expect next(edit hunt) == "final: ann bo" and finish(edit hunt, "final", 0) == :needs_test
  expect next(edit hunt) == "final: cy di"

  _ = hunt.report_hint(TestId { puzzle: "final", number: 1 }, noon)
  expect next(edit hunt) == "nobody"
  expect finish(edit hunt, "final", 1) == :needs_revision
  expect hunt.reserves() == [Reserve { puzzle: "final", fresh: 4, needed: 4 }]
}

test "a final that's short holds up its feeders, until the editors act" {
  var hunt = hunt_with("ann bo cy di")
  add_draft(edit hunt, "maze", pairs)
  add_final(edit hunt, "final", "maze", pairs)
  expect hunt.reserves() == [Reserve { puzzle: "final", fresh: 4, needed: 8 }]
  expect next(edit hunt) == "nobody"

  if each(true, false) { hunt.set_policy("final", one_pair) } else { hunt.withdraw("final") }
  expect next(edit hunt) == "maze: ann bo"
}

test "finals that spoil each other don't count on the same people" {
  var hunt = hunt_with("ann bo cy di")
  add_draft(edit hunt, "maze", one_pair)
  add_final(edit hunt, "east", "maze", one_pair)
  add_final(edit hunt, "last", each("east", "maze"), one_pair)
  expect next(edit hunt) == "nobody"

  for name in ["east", "last"] { _ = hunt.submit_draft(name) }
  expect next(edit hunt) == "east: ann bo" and next(edit hunt) == "last: cy di"
}

test "a final is staffed before other puzzles" {
  var hunt = hunt_with("ann bo")
  add_draft(edit hunt, "other", pairs)
  hunt.add_puzzle("maze", [], pairs, noon)
  add_final(edit hunt, "final", "maze", one_pair)
  _ = hunt.submit_draft("final")
  expect next(edit hunt) == "final: ann bo"
}
