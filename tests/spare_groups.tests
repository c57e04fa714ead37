// Checks who may use a final's spare groups.
import random
import ../fresheyes { Hunt }
import ../src/policy { Policy }
import ../src/test_record { Outcome }
import ./helpers { finish, grid_hunt, hunt_of, next, noon, play_out, submit_drafts }

test "finals that share a feeder both pass, if there are people for their required solves" {
  var hunt = hunt_of("a: f, b: f", each(12, 14))
  submit_drafts(edit hunt, "a b f")
  expect hunt.reserves().map(reserve => reserve.needed) == [24, 24]
  expect play_out(edit hunt) == ["a: v1 v2 v3", "a: v4 v5 v6", "b: v7 v8 v9", "b: v10 v11 v12"]
  expect hunt.verdict("a") == :passed and hunt.verdict("b") == :passed
}

test "a final never takes people from another's minimum" {
  (people, groups) = each((8, ""), (9, "a: v1 v2 v3, b: v4 v5 v6"))
  var hunt = hunt_of("a: f, b: f", people)
  submit_drafts(edit hunt, "a b f")
  expect play_out(edit hunt).join(", ") == groups
}

test "two finals are tested at once, if each still has its minimum" {
  var hunt = hunt_of("a: f, b: f", 12)
  submit_drafts(edit hunt, "a b f")
  expect next(edit hunt) == "a: v1 v2 v3" and next(edit hunt) == "b: v4 v5 v6"
}

test "a running test doesn't lower a minimum until it's solved" {
  var hunt = hunt_of("a: f, b: f", 11)
  submit_drafts(edit hunt, "a b f")
  expect next(edit hunt) == "a: v1 v2 v3" and next(edit hunt) == "nobody"

  _ = finish(edit hunt, "a", 0, :solved, 0)
  expect next(edit hunt) == "b: v4 v5 v6"
}

test "a puzzle that isn't a final never uses a spare group" {
  (people, group) = each((14, "nobody"), (26, "nobody"), (27, "f: v1 v2 v3"))
  var hunt = hunt_of("a: f, b: f", people)
  submit_drafts(edit hunt, "f")
  expect next(edit hunt) == group
}

test "a final may use the spare groups of one that's under it" {
  var hunt = hunt_of("top: m, m: f", 14)
  submit_drafts(edit hunt, "top m f")
  expect play_out(edit hunt) == ["top: v1 v2 v3", "top: v4 v5 v6", "m: v7 v8 v9", "m: v10 v11 v12"]
  expect hunt.verdict("top") == :passed and hunt.verdict("m") == :passed
}

test "a final uses a spare group only if it finds no other" {
  (people, members) = each(("q1 q2 q3 q4 q5 q6", "q1 q2 q3"), ("q1 q2 q3", "p1 p2 p3"))
  var hunt = hunt_of("x: f g, a: f e, b: g h", 0)
  submit_drafts(edit hunt, "x")
  for person in 0..9 { hunt.set_availability("{person}", :away) }
  for (volunteers, seen) in [("p1 p2 p3", "h"), (people, "e")] {
    for person in volunteers.words() {
      hunt.set_availability(person, :free_until(noon + 1h))
      hunt.report_spoiler(person, seen, noon)
    }
  }

  expect next(edit hunt) == "x: {members}"
}

test "a grid with a final for each row and column takes 33 people" {
  set_time_limit(120s)
  (people, tests, passed) = each((32, 0, 0), (33, 70, 35), (45, 70, 35), (60, 70, 35))
  (grid, names) = grid_hunt(people)
  var hunt = grid
  expect play_out(edit hunt).size == tests
  expect names.count(name => hunt.verdict(name) == :passed) == passed
}

// The finals of a random hunt come first. Each uses the answers of some puzzles that come after it.
const final_count = 4
const puzzle_count = 7

fn random_hunt(policies: [Policy], edit rng: random.Rng) -> Hunt {
  var hunt = Hunt.new()
  for puzzle, policy in policies {
    hunt.add_puzzle("{puzzle}", [], policy, noon)
    if rng.below(4) > 0 { _ = hunt.submit_draft("{puzzle}") }
  }

  for final in 0..final_count {
    for _ in 0..=rng.below(2) {
      hunt.link("{final}", "{final + 1 + rng.below(puzzle_count - final - 1)}")
    }
  }

  for person in 0..rng.below(30) {
    hunt.set_availability(
      "{person}",
      if rng.below(5) == 0 { :away } else { :free_until(noon + 1h) },
    )
    if rng.below(3) == 0 {
      hunt.report_spoiler("{person}", "{rng.below(puzzle_count)}", noon)
    }
  }

  hunt
}

// Returns the number of the final that's staffed next, if it's a final.
fn next_final(take hunt: Hunt) -> Int? {
  puzzle = try hunt.form_group(noon)?.test.puzzle.to_int()
  if puzzle < final_count { puzzle } else { none }
}

test "while no test is running, spare groups never make a final wait" (seed: u64) {
  set_time_limit(120s)
  var rng = random.new(seed)
  policies = List.filled_by(puzzle_count, _ => Policy {
    group_size: u16(1 + rng.below(3)),
    required_solves: u16(1 + rng.below(3)),
    spare_groups: u16(rng.below(3)),
  })

  var hunt = random_hunt(policies, edit rng)
  for _ in 0..each(0, 15) {
    hunt.earmark("{rng.below(30)}", "{rng.below(puzzle_count)}") catch _ {}
  }

  for _ in 0..20 {
    var without_spares = copy hunt
    for puzzle, policy in policies {
      without_spares.set_policy("{puzzle}", Policy { ..policy, spare_groups: 0 })
    }

    // A final that was added earlier may still go first.
    if next_final(without_spares) is some(final) {
      expect next_final(hunt) is some(staffed) and staffed <= final
    }

    if hunt.form_group(noon) is some(group) {
      if rng.below(5) == 0 { _ = hunt.report_hint(group.test, noon) }
      outcome = if rng.below(2) == 0 { Outcome.solved } else { Outcome.all[rng.below(4)] }
      _ = hunt.report_result(group.test, outcome, noon)
    } else {
      _ = hunt.submit_draft("{rng.below(puzzle_count)}")
    }
  }
}
