// Checks what a new policy or a withdrawal does to a draft that has passed.
import ../src/policy { Policy }
import ./helpers { add_draft, hunt_under_way, hunt_with, next, numbered, solve }

test "a new group size applies only to later groups" {
  var hunt = hunt_with(numbered(5))
  add_draft(edit hunt, "f", Policy { group_size: 1 })
  expect next(edit hunt, 0) == "f: v1" and solve(edit hunt, 0, 10) == :needs_test
  expect next(edit hunt, 10) == "f: v2" and solve(edit hunt, 1, 20) == :passed

  hunt.set_policy("f", Policy {})
  expect hunt.verdict("f") == :passed
  hunt.set_policy("f", Policy { required_solves: 3 })
  expect hunt.verdict("f") == :needs_test and next(edit hunt, 20) == "f: v3 v4 v5"
}

test "a withdrawal costs a draft its pass, and each draft after it is a new version" {
  var hunt = hunt_under_way(6)
  expect solve(edit hunt, 0, 10) == :needs_test
  expect next(edit hunt, 10) == "f: v4 v5 v6" and solve(edit hunt, 1, 20) == :passed

  hunt.withdraw("f")
  expect hunt.submit_draft("f") == 2 and hunt.submit_draft("f") == 3
  expect hunt.verdict("f") == :needs_test and next(edit hunt, 20) == "nobody"
}
