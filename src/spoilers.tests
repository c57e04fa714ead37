import ../tests/helpers { noon }

// Returns those of `puzzles` that someone who has seen `seen` could still test.
fn Spoilers.left_after(self, seen: Str, puzzles: [Str]) -> List<Str> {
  var later = copy self
  later.expose("ann", seen, noon)
  puzzles.filter(puzzle => later.is_fresh("ann", puzzle))
}

fn linked(links: [(Str, Str)]) -> Spoilers {
  var spoilers = Spoilers.new()
  for (puzzle, feeder) in links { spoilers.link(puzzle, feeder) }
  spoilers
}

test "seeing a puzzle spoils that person, for that puzzle" {
  var spoilers = Spoilers.new()
  spoilers.expose("ann", "maze", noon)
  expect not spoilers.is_fresh("ann", "maze")
  expect spoilers.is_fresh("ann", "riddle") and spoilers.is_fresh("bo", "maze")
}

test "a final and its feeders spoil each other, but two feeders don't" {
  spoilers = linked([("final", "maze"), ("final", "riddle")])
  puzzles = ["final", "maze", "riddle", "other"]
  expect spoilers.left_after("final", puzzles) == ["other"]
  expect spoilers.left_after("maze", puzzles) == ["riddle", "other"]
}

test "two finals that use the same answer spoil each other" {
  spoilers = linked([("east", "maze"), ("west", "maze"), ("west", "riddle")])
  expect spoilers.left_after("east", ["east", "west", "maze", "riddle"]) == ["riddle"]
}

test "a chain is followed to its end, whichever link was made first" {
  links = [("a", "b"), ("b", "c"), ("c", "d")]
  order = each([0, 1, 2], [2, 1, 0], [0, 2, 1])
  spoilers = linked(order.map(i => links[i]))
  expect spoilers.left_after(each("a", "d"), ["a", "b", "c", "d"]).is_empty()
}

test "puzzles may give each other away" {
  spoilers = linked([("a", "b"), ("b", "a"), ("b", "b")])
  expect spoilers.left_after(each("a", "b"), ["a", "b", "c"]) == ["c"]
}

test "a link also counts for those who saw the puzzle before it was made" {
  var spoilers = Spoilers.new()
  spoilers.expose("ann", "final", noon)
  spoilers.link("final", "maze")
  expect not spoilers.is_fresh("ann", "maze")
}

test "the earliest sighting is the one that's kept" {
  var spoilers = linked([("final", "maze"), ("final", "riddle")])
  for at in [noon + 2h, noon + 1h, noon + 3h] { spoilers.expose("ann", "maze", at) }
  spoilers.expose("ann", "riddle", noon + 4h)
  spoilers.expose("ann", "final", noon)
  expect spoilers.first_related_sighting("ann", "final") == noon + 1h
}
