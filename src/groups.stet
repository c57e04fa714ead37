// Chooses which puzzle to test next, and who tests it.
part of fresheyes

fn Hunt.next_group(self, now: Moment) -> (PuzzleName, List<Person>)? {
  claim if result is some((name, members)) { @may_test(members, name, now) }

  busy = @busy_people()
  for name, puzzle in @puzzles {
    if puzzle.verdict() is not :needs_test { continue }

    session = 1m * puzzle.policy.session_minutes
    var candidates = List<Person>()
    for person, availability in @volunteers {
      is_free = availability is :free_until(until) and until - now >= session
      if is_free and not busy.has(person) and @spoilers.is_fresh(person, name) {
        candidates.push(person)
      }
    }

    // Those who have seen least go first, which shares the work around.
    candidates.sort_by_int(person => @spoilers.seen_count(person))
    if choose_group(candidates, puzzle.policy.group_size) is some(members) {
      return (name, members)
    }
  }

  none
}

// Takes the first `size` people, or returns none if there aren't enough.
fn choose_group(candidates: [Person], size: Size) -> List<Person>? {
  claim if result is some(group) {
    group.size == size
      and every i, person in group { candidates.has(person) and not group[..i].has(person) }
  }

  var group = List<Person>()
  for person in candidates {
    if group.size == size { break }
    if not group.has(person) { group.push(person) }
  }

  if group.size == size { group } else { none }
}

fn Hunt.busy_people(self) -> Set<Person> {
  claim every person: Person {
    if @is_testing(person) { result.has(person) }
  }

  var busy = Set<Person>()
  for _, puzzle in @puzzles { puzzle.add_current_testers(edit busy) }
  busy
}
