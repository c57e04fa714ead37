// Why a restart forgets nothing. This makes the same two calls that the service does.
part of fresheyes

fn Hunt.restarted(self) -> Hunt fails Problem {
  // It has the same puzzles, tests, volunteers, sightings and links, in the same order.
  claim succeeds and bytes.is_copy<Hunt>(result, self)
  claim if succeeds { result.spoilers.includes(@spoilers) }

  Hunt.restore(@save())
}
