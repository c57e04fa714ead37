// Checks earmarks, and what they do to groups and reserves.
import ../fresheyes { Earmark, Hunt, TestId }
import ./helpers { grid_hunt, hunt_of, noon, play, play_out, reserves, submit_drafts }

// Returns a puzzle's earmarks, as in "v1 active, v2 spent".
fn listed(hunt: Hunt, puzzle: Str) -> Text {
  hunt.list_earmarks(puzzle).map(it => "{it.person} {it.state.name}").join(", ")
}

// Earmarks the volunteers from v`first` to v`last`.
fn earmark_range(edit hunt: Hunt, puzzle: Str, first: Int, last: Int) {
  for person in first..=last { hunt.earmark("v{person}", puzzle) }
}

test "an earmark's state follows links, withdrawals and spoilers" {
  var hunt = hunt_of("a: e, b: f", 3)
  for puzzle in ["a", "b", "a"] { hunt.earmark("v1", puzzle) }
  expect listed(hunt, "a") == "v1 active" and listed(hunt, "b") == "v1 active"
  expect hunt.earmark("v1", "e") fails :earmarked_elsewhere(Earmark { person: "v1", puzzle: "a" })
  expect hunt.earmark("v4", "a") fails :not_a_volunteer("v4")

  hunt.link("b", "e")
  expect listed(hunt, "a") == "v1 active" and listed(hunt, "b") == "v1 waiting"
  hunt = Hunt.restore(hunt.save())
  expect listed(hunt, "a") == "v1 active" and listed(hunt, "b") == "v1 waiting"

  hunt.withdraw("a")
  expect listed(hunt, "a") == "v1 resting" and listed(hunt, "b") == "v1 active"
  _ = hunt.submit_draft("a")
  expect listed(hunt, "a") == "v1 active" and listed(hunt, "b") == "v1 waiting"
  hunt.report_spoiler("v1", "f", noon)
  expect listed(hunt, "a") == "v1 active" and listed(hunt, "b") == "v1 spent"

  hunt.remove_volunteer("v1")
  hunt.set_availability("v1", :free_until(noon + 1h))
  expect listed(hunt, "a") == "" and listed(hunt, "b") == ""
  expect hunt.earmark("v1", "b") fails :not_fresh(Earmark { person: "v1", puzzle: "b" })
}

test "an earmark that's waiting makes no other wait" {
  var hunt = hunt_of("a: e, b: f, c: g", 1)
  for puzzle in ["a", "b", "c"] { hunt.earmark("v1", puzzle) }
  for feeder in ["e", "g"] { hunt.link("b", feeder) }
  expect listed(hunt, "b") == "v1 waiting" and listed(hunt, "c") == "v1 active"

  hunt.release_earmark("v1", "a")
  expect listed(hunt, "b") == "v1 active" and listed(hunt, "c") == "v1 waiting"
}

test "a repeated earmark keeps its place, and one that's made again goes last" {
  var hunt = hunt_of("m: f", 3)
  hunt.set_availability("v2", :away)
  for person in ["v3", "v1", "v2"] { hunt.earmark(person, "m") }
  hunt.report_spoiler("v3", "f", noon)
  hunt.earmark("v3", "m")
  hunt.release_earmark("v2", "f")
  hunt.release_earmark("nobody", "m")
  expect listed(hunt, "m") == "v3 spent, v1 active, v2 active"

  hunt.release_earmark("v1", "m")
  hunt.earmark("v1", "m")
  expect listed(hunt, "m") == "v3 spent, v2 active, v1 active"
}

test "calls about earmarks refuse an unknown puzzle" {
  var hunt = hunt_of("m: f", 1)
  expect hunt.earmark(each("v1", "v2"), "x") fails :unknown_puzzle("x")
  expect hunt.release_earmark("v1", "x") fails :unknown_puzzle("x")
  expect hunt.list_earmarks("x") fails :unknown_puzzle("x")
}

test "earmarks rest once their puzzle passes, and wake if the pass is taken back" {
  var hunt = hunt_of("m: f", 9)
  submit_drafts(edit hunt, "m f")
  earmark_range(edit hunt, "m", 1, 9)
  var whole = copy hunt
  expect play_out(edit whole) == ["m: v1 v2 v3", "m: v4 v5 v6", "f: v7 v8 v9"]

  for _ in 0..2 { _ = play(edit hunt) }
  spent = "v1 spent, v2 spent, v3 spent, v4 spent, v5 spent, v6 spent"
  expect listed(hunt, "m") == "{spent}, v7 resting, v8 resting, v9 resting"
  _ = hunt.report_hint(TestId { puzzle: "m", number: 1 }, noon)
  expect listed(hunt, "m") == "{spent}, v7 active, v8 active, v9 active"

  hunt.release_earmark("v8", "m")
  expect play(edit hunt) == "m: v7 v9 v8"
}

test "earmarked people go first in the usual order, and others stand in for those who are away" {
  var hunt = hunt_of("m: f", 6)
  submit_drafts(edit hunt, "m")
  for person in ["v6", "v5", "v4"] { hunt.earmark(person, "m") }
  hunt.set_availability("v5", :away)
  expect play(edit hunt) == "m: v4 v6 v1"
}

test "earmarked people test unrelated puzzles, and can be earmarked while they're busy" {
  var hunt = hunt_of("a: e, b: f", 3)
  earmark_range(edit hunt, "a", 1, 2)
  submit_drafts(edit hunt, "b")
  group = hunt.form_group(noon) else panic("b isn't related to a")
  hunt.earmark("v3", "a")
  submit_drafts(edit hunt, "a")
  expect hunt.form_group(noon) is none

  _ = hunt.report_result(group.test, :solved, noon)
  expect play(edit hunt) == "a: v1 v2 v3"
}

test "people who are earmarked for a feeder aren't put on its final" {
  var hunt = hunt_of("m: f", 8)
  submit_drafts(edit hunt, "m")
  earmark_range(edit hunt, "f", 1, 3)
  expect play_out(edit hunt) == ["m: v4 v5 v6"]
  expect hunt.is_fresh("v1", "m")
}

test "a final's earmarked people count toward its reserve, and are there when it has a draft" {
  (people, groups) = each((18, "f: v4 v5 v6, f: v7 v8 v9"), (17, "f: v4 v5 v6"))
  var hunt = hunt_of("m: f", people)
  submit_drafts(edit hunt, "f")
  earmark_range(edit hunt, "m", 1, 3)
  earmark_range(edit hunt, "m", 15, 17)
  expect reserves(hunt) == "m {people}/12"
  expect play_out(edit hunt).join(", ") == groups

  submit_drafts(edit hunt, "m")
  expect play_out(edit hunt)[..2] == ["m: v1 v2 v3", "m: v15 v16 v17"]
}

test "a feeder gets its earmarked people from a final that's short, and nobody else" {
  (last, reserve, groups) = each((3, "m 6/12", "f: v1 v2 v3"), (2, "m 7/12", ""))
  var hunt = hunt_of("m: f", 9)
  submit_drafts(edit hunt, "f")
  earmark_range(edit hunt, "f", 1, last)
  expect reserves(hunt) == reserve
  expect play_out(edit hunt).join(", ") == groups
}

test "a final leaves less room for one above it that has earmarked people" {
  (last, reserve, group) = each(
    (6, "top 27/12, m 21/18", "f: v7 v8 v9"),
    (12, "top 27/12, m 15/12", "f: v13 v14 v15"),
    (14, "top 27/12, m 13/12", "nobody"),
  )

  var hunt = hunt_of("top: m, m: f", 27)
  submit_drafts(edit hunt, "f")
  earmark_range(edit hunt, "top", 1, last)
  expect reserves(hunt) == reserve
  expect play(edit hunt) == group
}

test "a final whose earmarked people cover its need holds nobody else back" {
  (last, reserve, group) =
    each((12, "a 15/12, b 3/12", "f: v13 v14 v15"), (11, "a 15/24, b 4/13", "nobody"))
  var hunt = hunt_of("a: f g, b: g h", 15)
  submit_drafts(edit hunt, "f")
  earmark_range(edit hunt, "a", 1, last)
  expect reserves(hunt) == reserve
  expect play(edit hunt) == group
}

test "a final that looks again leaves another its earmarked people and its minimum" {
  (people, groups) = each((9, "b: v5 v6 v7"), (8, ""))
  var hunt = hunt_of("a: f, b: f", people)
  submit_drafts(edit hunt, "b")
  earmark_range(edit hunt, "a", 1, 4)
  expect play_out(edit hunt).join(", ") == groups
}

test "a final whose earmarked people cover its minimum doesn't hold back one that looks again" {
  (last, group) = each((6, "x: v7 v8 v9"), (5, "nobody"))
  var hunt = hunt_of("x: f, a: f g, b: g", 9)
  submit_drafts(edit hunt, "x")
  earmark_range(edit hunt, "a", 1, last)
  expect play(edit hunt) == group
}

test "someone who's earmarked for one feeder is lost to the final, and so goes first on another" {
  var hunt = hunt_of("m: f g", 20)
  submit_drafts(edit hunt, "f")
  hunt.earmark("v20", "g")
  expect play(edit hunt) == "f: v20 v1 v2"
}

test "with earmarks, a grid with a final for each row and column takes 18 people" {
  set_time_limit(120s)
  (grid, names) = grid_hunt(18)
  var hunt = grid
  for i in 0..5 {
    earmark_range(edit hunt, "row{i}", 1, 6)
    earmark_range(edit hunt, "column{i}", 7, 12)
  }

  expect play_out(edit hunt).size == 70
  expect names.count(name => hunt.verdict(name) == :passed) == 35
}
