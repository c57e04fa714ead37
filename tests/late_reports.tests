// Checks that a test is judged by when things happened, and not by when the service heard of them.
import ../fresheyes { Hunt, TestId }
import ../src/policy { Policy }
import ../src/puzzle { Advice, Verdict }
import ./helpers {
  add_draft, advice, finish, first, hunt_of, hunt_under_way, minute, next, replace_member, reserves,
  second, solve, submit_drafts,
}

// Returns a hunt whose first test was called off at 12, since v1 saw the answer at 11.
fn hunt_called_off(people: Size) -> Hunt {
  var hunt = hunt_under_way(people)
  hunt.report_spoiler("v1", "f", minute(11))
  expect finish(edit hunt, "f", 0, :called_off, 12) == :needs_test
  hunt
}

test "a mistake that was found before the test was called off still calls for a revision" {
  var hunt = hunt_called_off(9)
  expect next(edit hunt, 12) == "f: v4 v5 v6"
  expect finish(edit hunt, "f", 0, :broken, 13) fails :already_finished(_)

  expect finish(edit hunt, "f", 0, :broken, 10) == :needs_revision
  expect hunt.running_tests(minute(13)).map(it => (it.group.test, it.advice))
    == [(second, Advice.call_off)]
  expect finish(edit hunt, "f", 0, :solved, 9) fails :already_finished(_)
  expect solve(edit hunt, 1, 30) == :needs_revision
}

test "a solve from before the test was called off counts, if it came before the spoiler too" {
  (at, verdict) = each((10, Verdict.passed), (11, Verdict.needs_test), (12, Verdict.needs_test))
  var hunt = hunt_called_off(6)
  expect solve(edit hunt, 0, at) == :needs_test

  hunt = Hunt.restore(hunt.save())
  expect next(edit hunt, 12) == "f: v4 v5 v6"
  expect solve(edit hunt, 1, 30) == verdict
}

test "a solve takes the place of giving up, which is then no setback" {
  var hunt = hunt_under_way(6)
  expect finish(edit hunt, "f", 0, :gave_up, 60) == :needs_test
  expect next(edit hunt, 60) == "f: v4 v5 v6"
  expect hunt.report_result(second, :gave_up, minute(120)) == :needs_revision

  expect solve(edit hunt, 0, -1) fails :already_finished(_)
  expect solve(edit hunt, 0, each(0, 60)) == :needs_test
}

test "a test carries on when a late solve passes its draft, and may still find a mistake" {
  var hunt = hunt_under_way(9)
  expect solve(edit hunt, 0, 10) == :needs_test and next(edit hunt, 10) == "f: v4 v5 v6"
  expect finish(edit hunt, "f", 1, :called_off, 30) == :needs_test
  expect next(edit hunt, 30) == "f: v7 v8 v9"

  expect solve(edit hunt, 1, 25) == :passed
  expect advice(hunt, 31) == [:carry_on] and advice(hunt, 50) == [:give_hint]
  expect finish(edit hunt, "f", 2, :broken, 55) == :needs_revision
}

test "a hinted solve that replaces a call-off is a setback, and can raise a final's need" {
  var hunt = hunt_of("f: g", 21)
  submit_drafts(edit hunt, "f")
  expect next(edit hunt, 0) == "f: v1 v2 v3"
  expect finish(edit hunt, "f", 0, :gave_up, 10) == :needs_test
  expect next(edit hunt, 10) == "f: v4 v5 v6" and solve(edit hunt, 1, 20) == :needs_test
  expect next(edit hunt, 20) == "f: v7 v8 v9"

  _ = hunt.report_hint(TestId { puzzle: "f", number: 2 }, minute(25))
  expect reserves(hunt) == "f 12/12"
  expect finish(edit hunt, "f", 2, :called_off, 40) == :needs_test and reserves(hunt) == "f 12/9"
  expect solve(edit hunt, 2, 30) == :needs_revision and reserves(hunt) == "f 12/12"
}

test "progress that's dated in the future puts off a hint until then" {
  var hunt = hunt_under_way(6)
  hunt.report_progress(first, minute(100))
  expect advice(hunt, each(20, 119)) == [:carry_on] and advice(hunt, 120) == [:give_hint]
}

test "a spoiler that's dated in the future has a test called off, but an earlier solve counts" {
  var hunt = hunt_under_way(6)
  hunt.report_spoiler("v1", "f", minute(100))
  expect advice(hunt, 5) == [:call_off]
  expect solve(edit hunt, 0, 30) == :needs_test
  expect next(edit hunt, 30) == "f: v4 v5 v6" and solve(edit hunt, 1, 40) == :passed
}

test "a hint that's dated after a solve doesn't undo it, but one from the same time does" {
  var hunt = hunt_under_way(6)
  for at in [20, 40] { _ = hunt.report_hint(first, minute(at)) }
  expect finish(edit hunt, "f", 0, :gave_up, 60) == :needs_test
  expect solve(edit hunt, 0, 19) == :needs_test

  expect next(edit hunt, 60) == "f: v4 v5 v6"
  expect hunt.report_hint(second, minute(80)) == :being_tested
  expect solve(edit hunt, 1, 79) == :passed
  expect hunt.report_hint(second, minute(100)) == :passed
  expect hunt.report_hint(second, minute(79)) == :needs_test
}

test "a swap saves a test from what the leaver saw afterward, though that was reported first" {
  var hunt = hunt_under_way(7)
  hunt.report_spoiler("v2", "f", minute(11))
  hunt = Hunt.restore(hunt.save())
  expect replace_member(edit hunt, "v2", "v4", 11) fails :should_be_called_off(_)
  expect replace_member(edit hunt, "v1", "v4", 10) fails :should_be_called_off(_)

  expect replace_member(edit hunt, "v2", "v4", 10) == "v1 v4 v3"
  expect advice(hunt, 12) == [:carry_on] and hunt.verdict("f") == :being_tested
  expect solve(edit hunt, 0, 30) == :needs_test
  expect next(edit hunt, 30) == "f: v5 v6 v7" and solve(edit hunt, 1, 60) == :passed
}

test "a swap saves a test from a related puzzle too, and a later link doesn't spoil it again" {
  var hunt = hunt_under_way(4)
  for name in ["g", "h"] { add_draft(edit hunt, name) }
  hunt.report_spoiler("v2", "g", minute(11))
  hunt.link("f", "g")
  expect advice(hunt, 12) == [:call_off]

  expect replace_member(edit hunt, "v2", "v4", 10) == "v1 v4 v3"
  hunt.link("f", "h")
  expect advice(hunt, 12) == [:carry_on]
}

test "no swap saves a test once a later one has started, even if that one is over" {
  var hunt = hunt_under_way(10)
  hunt.report_spoiler("v2", "f", minute(11))
  expect next(edit hunt, 12) == "f: v4 v5 v6"
  if each(false, true) { _ = hunt.report_result(second, :called_off, minute(13)) }
  expect replace_member(edit hunt, "v2", "v7", 10) fails :should_be_called_off(_)
}

test "no swap saves a test that has any other harm" {
  var hunt = hunt_under_way(10)
  hunt.report_spoiler("v2", "f", minute(11))
  (person, seen_at) = each(("v1", 12), ("v2", 10))
  hunt.report_spoiler(person, "f", minute(seen_at))
  expect replace_member(edit hunt, "v2", "v7", 10) fails :should_be_called_off(_)
}

test "what a newcomer knew doesn't undo a solve from before they stepped in, but a tie does" {
  (joined_at, verdict) = each((31, Verdict.passed), (30, Verdict.needs_test))
  var hunt = hunt_under_way(7)
  _ = replace_member(edit hunt, "v1", "v4", joined_at)
  expect solve(edit hunt, 0, 30) == :needs_test
  expect next(edit hunt, 31) == "f: v5 v6 v7" and solve(edit hunt, 1, 60) == :passed

  hunt.report_spoiler("v4", "f", minute(5))
  expect hunt.verdict("f") == verdict
}

// Each member of the group below, and the first and last minutes that they're in it.
const stays: List<(Text, Int, Int)> = [("v2", 0, 9), ("v1", 0, 2), ("v4", 2, 4), ("v5", 4, 9)]

test "a solve counts exactly when no hint or spoiled member came by its time" {
  var start = hunt_under_way(5)
  start.set_policy("f", Policy { required_solves: 1 })
  start.add_puzzle("g", [], Policy {}, minute(0))
  _ = replace_member(edit start, "v1", "v4", 2)
  _ = replace_member(edit start, "v4", "v5", 4)

  (seen, is_result_first) = (each("f", "g"), each(false, true))
  if each(false, true) { _ = finish(edit start, "f", 0, :called_off, 9) }
  for (person, joined, left) in stays {
    for seen_at in -1..=6 {
      for solved_at in 0..=6 {
        var hunt = copy start
        if is_result_first { _ = solve(edit hunt, 0, solved_at) }
        hunt.report_spoiler(person, seen, minute(seen_at))
        hunt.link("g", "f")
        _ = hunt.report_hint(first, minute(6))
        if not is_result_first { _ = solve(edit hunt, 0, solved_at) }

        var was_helped = false
        for now in 0..=solved_at {
          if now == 6 or (joined <= now <= left and seen_at <= now) { was_helped = true }
        }

        expect (hunt.verdict("f") is :passed) == not was_helped
      }
    }
  }
}
