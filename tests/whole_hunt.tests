// Checks what the reserves are for, without looking at how they're counted: a hunt that has just
// enough people for its required solves never runs out or stalls, in whatever order its drafts
// arrive. That's only so if no puzzle feeds two finals (README.md).
import random
import ../fresheyes { Hunt }
import ../src/policy { Policy }
import ./helpers { noon }

const puzzle_count = 12

// Starts all the tests that can start, and has about half of those that are running solved.
fn play_round(edit hunt: Hunt, edit rng: random.Rng) {
  while hunt.form_group(noon) is not none {}

  for running in hunt.running_tests(noon) {
    if rng.below(2) == 0 { _ = hunt.report_result(running.group.test, :solved, noon) }
  }
}

test "a hunt with just enough people passes every puzzle" (seed: u64) {
  set_time_limit(120s)
  var rng = random.new(seed), hunt = Hunt.new()
  most_spare_groups = each(0, 2)

  // Each puzzle feeds one that was added before it. Nobody can test two puzzles on one path to the
  // last final, so the hunt takes as many people as its most costly path.
  var path_costs = List<Int>()
  for puzzle in 0..puzzle_count {
    policy = Policy {
      group_size: u16(1 + rng.below(3)),
      required_solves: u16(1 + rng.below(2)),
      spare_groups: u16(rng.below(most_spare_groups + 1)),
    }

    hunt.add_puzzle("{puzzle}", [], policy, noon)
    path_costs.push(policy.group_size * policy.required_solves)
    if puzzle > 0 {
      final = rng.below(puzzle)
      hunt.link("{final}", "{puzzle}")
      path_costs[puzzle] += path_costs[final]
    }
  }

  people = path_costs.max() else panic("there are puzzles")
  for person in 0..people { hunt.set_availability("{person}", :free_until(noon + 1h)) }

  var names = List.filled_by(puzzle_count, puzzle => "{puzzle}")
  rng.shuffle(edit names)
  for name in names {
    _ = hunt.submit_draft(name)
    for _ in 0..rng.below(6) { play_round(edit hunt, edit rng) }
  }

  loop {
    while hunt.form_group(noon) is not none {}
    if hunt.running_tests(noon).is_empty() { break }
    play_round(edit hunt, edit rng)
  }

  for name in names { expect hunt.verdict(name) == :passed }
}
