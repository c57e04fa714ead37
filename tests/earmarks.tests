// Checks earmarks, and what they do to groups and reserves.
import ../fresheyes { Earmark, Hunt }
import ./hunts { hunt_of, noon }

// Returns a puzzle's earmarks, as in "v1 active, v2 spent".
fn listed(hunt: Hunt, puzzle: Str) -> Text {
  hunt.list_earmarks(puzzle).map(it => "{it.person} {it.state.name}").join(", ")
}

test "an earmark's state follows links, withdrawals and spoilers" {
  var hunt = hunt_of("a: e, b: f", 3)
  for puzzle in ["a", "b", "a"] { hunt.earmark("v1", puzzle) }
  expect listed(hunt, "a") == "v1 active" and listed(hunt, "b") == "v1 active"
  expect hunt.earmark("v1", "e") fails :earmarked_elsewhere(Earmark { person: "v1", puzzle: "a" })
  expect hunt.earmark("v4", "a") fails :not_a_volunteer("v4")

  hunt.link("b", "e")
  expect listed(hunt, "a") == "v1 active" and listed(hunt, "b") == "v1 waiting"
  hunt = Hunt.restore(hunt.save())
  expect listed(hunt, "a") == "v1 active" and listed(hunt, "b") == "v1 waiting"

  hunt.withdraw("a")
  expect listed(hunt, "a") == "v1 resting" and listed(hunt, "b") == "v1 active"
  _ = hunt.submit_draft("a")
  expect listed(hunt, "a") == "v1 active" and listed(hunt, "b") == "v1 waiting"
  hunt.report_spoiler("v1", "f", noon)
  expect listed(hunt, "a") == "v1 active" and listed(hunt, "b") == "v1 spent"

  hunt.remove_volunteer("v1")
  hunt.set_availability("v1", :free_until(noon + 1h))
  expect listed(hunt, "a") == "" and listed(hunt, "b") == ""
  expect hunt.earmark("v1", "b") fails :not_fresh(Earmark { person: "v1", puzzle: "b" })
}

test "an earmark that's waiting makes no other wait" {
  var hunt = hunt_of("a: e, b: f, c: g", 1)
  for puzzle in ["a", "b", "c"] { hunt.earmark("v1", puzzle) }
  for feeder in ["e", "g"] { hunt.link("b", feeder) }
  expect listed(hunt, "b") == "v1 waiting" and listed(hunt, "c") == "v1 active"

  hunt.release_earmark("v1", "a")
  expect listed(hunt, "b") == "v1 active" and listed(hunt, "c") == "v1 waiting"
}

test "a repeated earmark keeps its place, and one that's made again goes last" {
  var hunt = hunt_of("m: f", 3)
  hunt.set_availability("v2", :away)
  for person in ["v3", "v1", "v2"] { hunt.earmark(person, "m") }
  hunt.report_spoiler("v3", "f", noon)
  hunt.earmark("v3", "m")
  hunt.release_earmark("v2", "f")
  hunt.release_earmark("nobody", "m")
  expect listed(hunt, "m") == "v3 spent, v1 active, v2 active"

  hunt.release_earmark("v1", "m")
  hunt.earmark("v1", "m")
  expect listed(hunt, "m") == "v3 spent, v2 active, v1 active"
}

test "calls about earmarks refuse an unknown puzzle" {
  var hunt = hunt_of("m: f", 1)
  expect hunt.earmark(each("v1", "v2"), "x") fails :unknown_puzzle("x")
  expect hunt.release_earmark("v1", "x") fails :unknown_puzzle("x")
  expect hunt.list_earmarks("x") fails :unknown_puzzle("x")
}
