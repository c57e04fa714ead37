// Keeps track of who knows too much: who has seen which puzzle, and which answers each puzzle
// gives away.

import bytes { Bytes }

// The service's own ids for people and puzzles. They're compared byte for byte.
pub type Person = Text
pub type PuzzleName = Text

pub type Spoilers {
  // The answers that each puzzle uses, directly or through other puzzles.
  used: Map<PuzzleName, Set<PuzzleName>> = Map(),
  // When each person first saw each puzzle, or its answer.
  seen: Map<Person, Map<PuzzleName, Moment>> = Map(),
}
  // A puzzle gives away all that the puzzles under it do, however long the chain.
  // Without `keys()`, the prover can't see that a restored copy keeps this rule too.
  claim every puzzle, answers in @used {
    every answer in answers.keys() {
      if @used.get(answer) is some(deeper) {
        every other in deeper.keys() { other == puzzle or answers.has(other) }
      }
    }
  }

pub Spoilers is Bytes

pub fn Spoilers.new() -> Spoilers { Spoilers {} }

// Whether seeing `puzzle` gives away the answer of the puzzle named `answer`.
pub fn Spoilers.shows(self, puzzle: Str, answer: Str) -> Bool {
  puzzle == answer or (@used.get(puzzle) is some(answers) and answers.has(answer))
}

// Whether `puzzle` uses another puzzle's answer.
pub fn Spoilers.is_final(self, puzzle: Str) -> Bool {
  claim result == any answer: PuzzleName { answer != puzzle and @shows(puzzle, answer) }

  @used.get(puzzle) is some(answers) and answers.any(answer => answer != puzzle)
}

pub fn Spoilers.has_seen(self, person: Str, puzzle: Str) -> Bool {
  @seen.get(person) is some(puzzles) and puzzles.has(puzzle)
}

pub spec fn Spoilers.first_seen(self, person: Str, puzzle: Str) -> Moment? {
  if @seen.get(person) is some(puzzles) { puzzles.get(puzzle) } else { none }
}

pub spec fn Spoilers.saw_by(self, person: Str, puzzle: Str, time: Moment) -> Bool {
  @first_seen(person, puzzle) is some(at) and at <= time
}

// Whether this is `earlier`, after just these people saw `puzzle` at this time.
pub spec fn Spoilers.adds_sightings(
  self,
  earlier: Spoilers,
  people: [Person],
  puzzle: Str,
  at: Moment,
) -> Bool {
  identical(@used, earlier.used) and every who: Person {
    every what: PuzzleName {
      was = earlier.first_seen(who, what)
      if people.has(who) and what == puzzle {
        @first_seen(who, what) == min(was else at, at)
      } else {
        @first_seen(who, what) == was
      }
    }
  }
}

pub fn Spoilers.seen_count(self, person: Str) -> Size { @seen.get(person)?.size else 0 }

// Two puzzles are related if there's an answer that both give away.
pub spec fn Spoilers.share_an_answer(self, a: Str, b: Str) -> Bool {
  any answer: PuzzleName { @shows(a, answer) and @shows(b, answer) }
}

pub spec fn Spoilers.knows_too_much(self, person: Str, puzzle: Str) -> Bool {
  any other: PuzzleName { @has_seen(person, other) and @share_an_answer(other, puzzle) }
}

// Whether every sighting and every link in `earlier` is still here, and no sighting is dated later.
pub spec fn Spoilers.includes(self, earlier: Spoilers) -> Bool {
  every puzzle: PuzzleName {
    (every person: Person {
      if earlier.first_seen(person, puzzle) is some(at) { @saw_by(person, puzzle, at) }
    })
      and every answer: PuzzleName {
        if earlier.shows(puzzle, answer) { @shows(puzzle, answer) }
      }
  }
}

pub fn Spoilers.are_related(self, a: Str, b: Str) -> Bool {
  claim result == @share_an_answer(a, b)

  @shows(b, a) or (@used.get(a) is some(answers) and answers.any(answer => @shows(b, answer)))
}

pub fn Spoilers.is_fresh(self, person: Str, puzzle: Str) -> Bool {
  claim result == not @knows_too_much(person, puzzle)

  puzzles = @seen.get(person) else return true
  not puzzles.any((other, _) => @are_related(other, puzzle))
}

pub spec fn Spoilers.saw_related_at(self, person: Str, puzzle: Str, at: Moment) -> Bool {
  any other: PuzzleName {
    other != puzzle and @share_an_answer(other, puzzle) and @first_seen(person, other) == at
  }
}

// Returns when `person` first saw any other puzzle that's related to this one.
pub fn Spoilers.first_related_sighting(self, person: Str, puzzle: Str) -> Moment? {
  claim every other: PuzzleName {
    if other != puzzle
        and @share_an_answer(other, puzzle)
        and @first_seen(person, other) is some(at) {
      result is some(first) and first <= at
    }
  }

  claim if result is some(at) { @saw_related_at(person, puzzle, at) }

  sightings = try @seen.get(person)
  related = sightings.filter_map((other, at) => {
    if other != puzzle and @are_related(other, puzzle) { at } else { none }
  })

  related.min()
}

// Records that `person` saw `puzzle`, or its answer.
pub fn Spoilers.expose(edit self, person: Str, puzzle: Str, at: Moment) {
  claim every who: Person {
    every what: PuzzleName {
      @has_seen(who, what) == ((old self).has_seen(who, what) or (who == person and what == puzzle))
    }
  }

  claim @adds_sightings(old self, [person], puzzle, at)

  edit first = @seen.get_or_insert(person, Map()).get_or_insert(puzzle, at)
  if at < first { first = at }
}

pub fn Spoilers.expose_all(edit self, people: [Person], puzzle: Str, at: Moment) {
  claim every who: Person {
    every what: PuzzleName {
      @has_seen(who, what)
        == ((old self).has_seen(who, what) or (people.has(who) and what == puzzle))
    }
  }

  claim @adds_sightings(old self, people, puzzle, at)

  // It spoils those people for the related puzzles, and does nothing else.
  claim every who: Person {
    every what: PuzzleName {
      @knows_too_much(who, what)
        == ((old self).knows_too_much(who, what)
          or (people.has(who) and (old self).share_an_answer(puzzle, what)))
    }
  }

  for person in people { @expose(person, puzzle, at) }
}

// Records that `puzzle` uses the answer of `feeder`. Puzzles may use each other's answers.
pub fn Spoilers.link(edit self, puzzle: Str, feeder: Str) {
  claim @adds_link(old self, puzzle, feeder)

  var gained = copy (@used.get(feeder) else Set<PuzzleName>())
  gained.add(feeder)

  _ = @used.get_or_insert(puzzle, Set())
  add_under(edit @used, puzzle, gained)
}

// Whether this is `earlier`, with just what follows from `puzzle` using the answer of `feeder`.
pub spec fn Spoilers.adds_link(self, earlier: Spoilers, puzzle: Str, feeder: Str) -> Bool {
  identical(@seen, earlier.seen) and every above: PuzzleName {
    every below: PuzzleName {
      @shows(above, below)
        == (earlier.shows(above, below)
          or (earlier.shows(above, puzzle) and earlier.shows(feeder, below)))
    }
  }
}

// Adds `gained` to the answers that `puzzle` uses, and to those of every puzzle above it.
fn add_under(edit used: Map<PuzzleName, Set<PuzzleName>>, puzzle: Str, gained: Set<PuzzleName>) {
  claim every above: PuzzleName { used.has(above) == (old used).has(above) }
  claim every above, answers in used {
    every answer: PuzzleName {
      answers.has(answer)
        == ((old used)[above].has(answer)
          or (gained.has(answer) and (above == puzzle or (old used)[above].has(puzzle))))
    }
  }

  for above, edit answers in used {
    if above == puzzle or answers.has(puzzle) { answers.add_all(gained) }
  }
}
