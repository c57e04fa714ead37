// Plays random hunts against a plain model. The model only keeps lists of what happened, and works
// out each answer afresh from the rules in SPEC.md and README.md.
import random
import ../fresheyes { Assignment, Earmark, EarmarkState, Hunt, ListedEarmark, Problem, Reserve }
import ../src/policy { Policy }
import ../src/puzzle { Advice, Verdict }
import ../src/test_record { Outcome }
import ./helpers { noon }

const puzzle_count = 5

// People and puzzles are numbers here, and their names are those numbers written out.
data Sighting { person: Int, puzzle: Int, at: Moment, is_in_test: Bool }

data Attempt {
  group: Assignment,
  puzzle: Int,
  members: List<Int>,
  // Who has stepped in, and when.
  newcomers: Map<Int, Moment> = Map(),
  // Who has left, and when.
  leavers: Map<Int, Moment> = Map(),
  started: Moment,
  activity: List<Moment>,
  hints: List<Moment> = [],
  outcome: Outcome? = none,
  ended: Moment? = none,
}

data Draft { policy: Policy, version: Int = 0, is_withdrawn: Bool = false }

data Model {
  people_count: Int,
  now: Moment = noon,
  drafts: List<Draft> = [],
  links: List<(Int, Int)> = [],
  // Someone who is away was free until noon.
  free_until: Map<Int, Moment> = Map(),
  sightings: List<Sighting> = [],
  attempts: List<Attempt> = [],
  // Each is a person and a puzzle. The oldest is first.
  earmarks: List<(Int, Int)> = [],
}

fn Model.answers_in(self, puzzle: Int) -> List<Int> {
  var answers: List<Int> = [puzzle]
  for _ in 0..puzzle_count {
    for (above, below) in @links {
      if answers.has(above) { answers.push_unique(below) }
    }
  }

  answers
}

fn Model.overlap(self, a: Int, b: Int) -> Bool {
  answers = @answers_in(b)
  @answers_in(a).any(answer => answers.has(answer))
}

fn Model.is_fresh(self, person: Int, puzzle: Int) -> Bool {
  not @sightings.any(seen => seen.person == person and @overlap(seen.puzzle, puzzle))
}

fn Model.was_fair(self, attempt: Attempt) -> Bool { @harms(attempt).is_empty() }

fn Model.harms(self, attempt: Attempt) -> List<Sighting> {
  @sightings.filter(seen => {
    joined = attempt.newcomers.get(seen.person) else attempt.started
    (attempt.members.has(seen.person)
        or (attempt.leavers.get(seen.person) is some(left) and seen.at <= left))
      and not (seen.is_in_test and seen.puzzle == attempt.puzzle)
      and seen.at <= (attempt.ended else seen.at)
      and joined <= (attempt.ended else joined)
      and @overlap(seen.puzzle, attempt.puzzle)
  })
}

// Whether the group had had a hint when its test ended, or has had one so far.
fn Attempt.had_help(self) -> Bool { @hints.any(given => given <= (@ended else given)) }

fn Model.current(self, puzzle: Int) -> List<Attempt> {
  @attempts.filter(it => it.puzzle == puzzle and it.group.version == @drafts[puzzle].version)
}

fn Model.solves(self, puzzle: Int) -> Int {
  @current(puzzle).count(it => it.outcome == :solved and not it.had_help() and @was_fair(it))
}

fn Model.verdict(self, puzzle: Int) -> Verdict {
  draft = @drafts[puzzle]
  attempts = @current(puzzle)
  setbacks =
    attempts.count(it => it.outcome == :gave_up or (it.outcome == :solved and it.had_help()))

  if draft.is_withdrawn { return :withdrawn }
  if draft.version == 0 { return :needs_draft }
  if attempts.any(it => it.outcome == :broken) { return :needs_revision }
  if @solves(puzzle) >= draft.policy.required_solves { return :passed }
  if setbacks >= draft.policy.setbacks_before_revision { return :needs_revision }
  if attempts.any(it => it.ended is none and @was_fair(it)) { :being_tested } else { :needs_test }
}

// Whether the draft that's being tested could still pass.
fn Model.is_wanted(self, attempt: Attempt) -> Bool {
  draft = @drafts[attempt.puzzle]
  not draft.is_withdrawn
    and attempt.group.version == draft.version
    and not @current(attempt.puzzle).any(it => it.outcome == :broken)
}

fn Model.advice(self, attempt: Attempt) -> Advice {
  draft = @drafts[attempt.puzzle]
  if not @is_wanted(attempt) or not @was_fair(attempt) { return :call_off }
  if attempt.activity.any(at => at + 1m * draft.policy.stuck_minutes > @now) { return :carry_on }
  if not attempt.members.any(person => @free_until.has(person)) { return :call_off }
  if attempt.hints.size >= draft.policy.max_hints { :give_up } else { :give_hint }
}

fn Model.state(self, position: Int) -> EarmarkState {
  (person, puzzle) = @earmarks[position]
  if not @is_fresh(person, puzzle) { return :spent }
  if @verdict(puzzle) is :passed | :withdrawn { return :resting }

  for older, (who, other) in @earmarks[..position] {
    if who == person and @overlap(other, puzzle) and @state(older) is :active { return :waiting }
  }

  :active
}

// Returns the puzzles for which `person` has an active earmark.
fn Model.earmarked_for(self, person: Int) -> List<Int> {
  var puzzles = List<Int>()
  for position, (who, puzzle) in @earmarks {
    if who == person and @state(position) is :active { puzzles.push(puzzle) }
  }

  puzzles
}

fn Model.is_earmarked_away(self, person: Int, puzzle: Int) -> Bool {
  @earmarked_for(person).any(other => other != puzzle and @overlap(other, puzzle))
}

fn Model.list_earmarks(self, puzzle: Int) -> List<ListedEarmark> {
  var listed = List<ListedEarmark>()
  for position, (person, other) in @earmarks {
    if other == puzzle {
      listed.push(ListedEarmark { person: "{person}", state: @state(position) })
    }
  }

  listed
}

// Returns why `person` can't be earmarked for `puzzle`, if there's a reason.
fn Model.earmark_refusal(self, person: Int, puzzle: Int) -> Problem? {
  if @earmarks.has((person, puzzle)) { return none }
  if not @free_until.has(person) { return :not_a_volunteer("{person}") }
  if not @is_fresh(person, puzzle) {
    return :not_fresh(Earmark { person: "{person}", puzzle: "{puzzle}" })
  }

  puzzles = @earmarked_for(person)
  other = try puzzles.first_where(it => @overlap(it, puzzle))
  :earmarked_elsewhere(Earmark { person: "{person}", puzzle: "{other}" })
}

// Whether a draft has been sent back, or is about to be by a hinted group.
fn Model.starts_again(self, puzzle: Int) -> Bool {
  setbacks = @current(puzzle).count(it => {
    it.outcome == :gave_up or ((it.outcome else :solved) == :solved and it.had_help())
  })

  @verdict(puzzle) is :needs_revision or setbacks >= @drafts[puzzle].policy.setbacks_before_revision
}

// How many people have to be held back for this puzzle.
fn Model.need(self, puzzle: Int) -> Int {
  if @answers_in(puzzle).size == 1 or @verdict(puzzle) is :passed | :withdrawn { return 0 }

  policy = @drafts[puzzle].policy
  attempts = @current(puzzle)
  done = if @starts_again(puzzle) {
    0
  } else {
    @solves(puzzle)
      + attempts.count(it => it.ended is none and it.hints.size == 0 and @was_fair(it))
  }

  (Int(policy.required_solves) + policy.spare_groups - done) * policy.group_size
}

// The fewest people that this puzzle may be left with, for the sake of another final.
fn Model.minimum(self, puzzle: Int) -> Int {
  if @need(puzzle) == 0 { return 0 }

  policy = @drafts[puzzle].policy
  solves = if @starts_again(puzzle) { 0 } else { @solves(puzzle) }
  min((policy.required_solves - solves) * policy.group_size, @need(puzzle))
}

// What each final is left with when a group is formed.
type Keep = need | minimum

fn Model.kept(self, final: Int, keep: Keep) -> Int {
  if keep is :need { @need(final) } else { @minimum(final) }
}

// Returns the searches that are made for a puzzle's group, in order.
fn Model.searches(self, puzzle: Int) -> List<Keep> {
  if @answers_in(puzzle).size > 1 { [:need, :minimum] } else { [:need] }
}

fn all_puzzles() -> List<Int> { List.filled_by(puzzle_count, puzzle => puzzle) }

// Returns the other finals that a test of `puzzle` could take people from.
fn Model.finals_near(self, puzzle: Int) -> List<Int> {
  all_puzzles().filter(final => final != puzzle and @need(final) > 0 and @overlap(final, puzzle))
}

fn Model.can_join(self, person: Int, puzzle: Int) -> Bool {
  until = @free_until.get(person) else return false
  until >= @now + 1m * @drafts[puzzle].policy.session_minutes
    and not @attempts.any(it => it.ended is none and it.members.has(person))
    and @is_fresh(person, puzzle)
    and not @is_earmarked_away(person, puzzle)
}

// Returns the volunteers whom a final hasn't lost.
fn Model.fresh_for(self, final: Int) -> List<Int> {
  @free_until.keys().filter(it => @is_fresh(it, final) and not @is_earmarked_away(it, final))
}

// How many people a final has to be left with besides its earmarked ones. It may be negative.
fn Model.uncovered(self, final: Int, keep: Keep) -> Int {
  @kept(final, keep) - @free_until.keys().count(person => @earmarked_for(person).has(final))
}

fn Model.room(self, final: Int, rivals: [Int], keep: Keep) -> Int {
  if @uncovered(final, keep) <= 0 { return 0 }
  rivals.sum(other => max(@uncovered(other, keep), 0))
}

// Returns the other finals that `final` has to leave room for.
fn Model.rivals(self, final: Int) -> List<Int> {
  @finals_near(final).filter(other => {
    @answers_in(other).has(final) or not @answers_in(final).has(other)
  })
}

fn Model.leaves_enough(self, members: [Int], puzzle: Int, keep: Keep) -> Bool {
  @finals_near(puzzle).all(final => @leaves_enough_for(final, members, puzzle, keep))
}

fn Model.leaves_enough_for(self, final: Int, members: [Int], puzzle: Int, keep: Keep) -> Bool {
  if @uncovered(final, keep) <= 0 { return true }

  rivals = @rivals(final).filter(other => other != puzzle)
  fresh = @fresh_for(final)
  left = fresh.count(person => not members.has(person))
  left == fresh.size or left >= @kept(final, keep) + @room(final, rivals, keep)
}

fn Model.reserves(self) -> List<Reserve> {
  all_puzzles().filter(final => @need(final) > 0).map(final => Reserve {
    puzzle: "{final}",
    fresh: @fresh_for(final).size,
    needed: @need(final) + @room(final, @rivals(final), :need),
  })
}

// Tries every way to fill `group` from `people`.
fn Model.can_fill(self, group: [Int], people: [Int], puzzle: Int, keep: Keep) -> Bool {
  if not @leaves_enough(group, puzzle, keep) { return false }
  if group.size == @drafts[puzzle].policy.group_size { return true }

  for i, person in people {
    if @can_fill(group + [person], people[i + 1..], puzzle, keep) { return true }
  }

  false
}

fn Model.has_group(self, puzzle: Int) -> Bool {
  people = @free_until.keys().filter(person => @can_join(person, puzzle))
  @searches(puzzle).any(keep => @can_fill([], people, puzzle, keep))
}

// Among three or more finals that aren't stacked, a group that fits may be missed (README.md).
fn Model.must_be_staffed(self, puzzle: Int) -> Bool {
  finals = @finals_near(puzzle)
  are_stacked = finals.all(a => finals.all(b => @answers_in(a).has(b) or @answers_in(b).has(a)))
  own = @free_until.keys().count(it => @earmarked_for(it).has(puzzle) and @can_join(it, puzzle))
  @verdict(puzzle) is :needs_test
    and (own >= @drafts[puzzle].policy.group_size
      or ((finals.size <= 2 or are_stacked) and @has_group(puzzle)))
}

fn Model.staffing_order(self) -> List<Int> {
  finals = all_puzzles().filter(puzzle => @answers_in(puzzle).size > 1)
  finals + all_puzzles().filter(puzzle => not finals.has(puzzle))
}

// Returns the people who are first in line, leaving out any whom the finals can't do without. The
// first search that fills a group decides.
fn Model.first_in_line(self, puzzle: Int) -> List<Int>? {
  usable = @finals_near(puzzle).map(final => @fresh_for(final))
  line = @free_until.keys().filter(person => @can_join(person, puzzle)).sorted_by(person => {
    seen = Set.of(@sightings.filter(it => it.person == person).map(it => it.puzzle))
    rank = if @earmarked_for(person).has(puzzle) { 0 } else { 1 }
    (rank, usable.count(people => people.has(person)), seen.size)
  })

  for keep in @searches(puzzle) {
    var group = List<Int>()
    for person in line {
      if @leaves_enough(group + [person], puzzle, keep) { group.push(person) }
      if group.size == @drafts[puzzle].policy.group_size { return group }
    }
  }

  none
}

// Returns why `newcomer` can't step in for `leaver`, if there's a reason.
fn Model.swap_refusal(self, attempt: Attempt, leaver: Int, newcomer: Int, at: Moment) -> Problem? {
  (id, puzzle, name) = (attempt.group.test, attempt.puzzle, "{newcomer}")
  if attempt.ended is not none { return :already_finished(id) }

  is_replaced = @attempts.any(it => it.puzzle == puzzle and it.group.test.number > id.number)
  is_lost = @harms(attempt).any(seen => is_replaced or seen.person != leaver or seen.at <= at)
  if is_lost or not @is_wanted(attempt) { return :should_be_called_off(id) }
  if at < (attempt.leavers.values().last() else attempt.started) { return :swap_too_early(id) }
  if not attempt.members.has(leaver) { return :not_a_member("{leaver}") }

  until = @free_until.get(newcomer) else return :not_a_volunteer(name)
  if not @is_fresh(newcomer, puzzle) {
    return :not_fresh(Earmark { person: name, puzzle: id.puzzle })
  }

  if @attempts.any(it => it.ended is none and it.members.has(newcomer)) { return :busy(name) }
  if until < at + 1m * @drafts[puzzle].policy.session_minutes { return :not_free(name) }
  if @earmarked_for(newcomer).first_where(it => it != puzzle and @overlap(it, puzzle))
      is some(other) {
    return :earmarked_elsewhere(Earmark { person: name, puzzle: "{other}" })
  }

  keep = @searches(puzzle).last() else panic("there's always a search")
  finals = @finals_near(puzzle)
  short = try finals.first_where(final => not @leaves_enough_for(final, [newcomer], puzzle, keep))
  :held_back_for("{short}")
}

// Returns why a result can't be reported, if there's a reason.
fn Attempt.result_refusal(self, outcome: Outcome, at: Moment) -> Problem? {
  if @ended is some(ended) {
    was_stopped = @outcome == :called_off or @outcome == :gave_up
    is_finding = outcome == :solved or outcome == :broken
    if was_stopped and is_finding and @started <= at <= ended { return none }
    return :already_finished(@group.test)
  }

  if at < @started { :ends_before_start(@group.test) } else { none }
}

fn number(name: Str) -> Int { name.to_int() else panic("every name is a number") }

fn form_group(edit hunt: Hunt, edit model: Model) {
  formed = hunt.form_group(model.now)
  for puzzle in model.staffing_order() {
    if formed?.test.puzzle == "{puzzle}" { break }
    expect not model.must_be_staffed(puzzle)
  }

  group = formed else return
  puzzle = number(group.test.puzzle)
  members = group.members.map(name => number(name))
  expect model.verdict(puzzle) == :needs_test and group.version == model.drafts[puzzle].version
  expect Set.of(members).size == model.drafts[puzzle].policy.group_size
  expect members.all(person => model.can_join(person, puzzle))
  expect model.searches(puzzle).any(keep => model.leaves_enough(members, puzzle, keep))
  expect members == model.first_in_line(puzzle)

  for person in members {
    model.sightings.push(Sighting { person, puzzle, at: model.now, is_in_test: true })
  }

  model.attempts.push(Attempt { group, puzzle, members, started: model.now, activity: [model.now] })
}

// Half of all reports are late. Times are whole minutes, so that some of them tie.
fn Model.report_time(self, edit rng: random.Rng) -> Moment {
  if rng.below(2) == 0 { @now } else { @now - 1m * rng.below(40) }
}

// Reports on a test, which may be over. It's usually one of the latest.
fn report(edit hunt: Hunt, edit model: Model, edit rng: random.Rng) {
  if model.attempts.is_empty() { return }

  at = model.report_time(edit rng)
  age = rng.below(if rng.below(5) == 0 { model.attempts.size } else { 3 })
  edit attempt = model.attempts[max(model.attempts.size - 1 - age, 0)]
  id = attempt.group.test
  match rng.below(10) {
    0 => {
      // Now and then a report is sent twice.
      given = if rng.below(4) == 0 { attempt.hints.last() else at } else { at }
      verdict = hunt.report_hint(id, given)
      attempt.hints.push_unique(given)
      attempt.activity.push(given)
      expect verdict == model.verdict(number(id.puzzle))
    }
    1 => {
      hunt.report_progress(id, at)
      attempt.activity.push(at)
    }
    else => {
      outcome = if rng.below(2) == 0 { Outcome.solved } else { Outcome.all[rng.below(4)] }
      refusal = attempt.result_refusal(outcome, at)
      verdict = hunt.report_result(id, outcome, at) catch problem {
        expect refusal == problem
        return
      }

      (attempt.outcome, attempt.ended) = (outcome, at)
      expect refusal is none and verdict == model.verdict(number(id.puzzle))
    }
  }
}

fn report_spoiler(edit hunt: Hunt, edit model: Model, person: Int, puzzle: Int, at: Moment) {
  hunt.report_spoiler("{person}", "{puzzle}", at)
  model.sightings.push(Sighting { person, puzzle, at, is_in_test: false })
}

// Tries a swap, usually for a member of a running test.
fn try_swap(edit hunt: Hunt, edit model: Model, edit rng: random.Rng) {
  if model.attempts.is_empty() { return }

  any_attempt = rng.below(model.attempts.size)
  running = if rng.below(5) == 0 {
    none
  } else {
    model.attempts.find_last_where(it => it.ended is none)
  }

  position = running else any_attempt
  was = copy model.attempts[position]
  place = rng.below(was.members.size)
  leaver = if rng.below(8) == 0 { rng.below(model.people_count) } else { was.members[place] }
  newcomer = rng.below(model.people_count)
  at = model.report_time(edit rng)

  // A leaver often sees something just before or after they go, and either may be reported first.
  seen = if rng.below(2) == 0 { was.puzzle } else { rng.below(puzzle_count) }
  seen_at = at + 1m * (rng.below(4) - 1)
  is_spoiler_first = rng.below(12) == 0
  if is_spoiler_first { report_spoiler(edit hunt, edit model, leaver, seen, seen_at) }

  refusal = model.swap_refusal(was, leaver, newcomer, at)
  group = hunt.swap(was.group.test, "{leaver}", "{newcomer}", at) catch problem {
    expect refusal == problem
    return
  }

  edit attempt = model.attempts[position]
  attempt.members = was.members.map(member => if member == leaver { newcomer } else { member })
  attempt.group.members = attempt.members.map(member => "{member}")
  attempt.leavers[leaver] = at
  attempt.newcomers[newcomer] = at
  expect refusal is none and group == attempt.group
  model.sightings.push(Sighting { person: newcomer, puzzle: was.puzzle, at, is_in_test: true })
  if rng.below(2) == 0 { report_spoiler(edit hunt, edit model, leaver, seen, seen_at) }

  // Now and then a newcomer turns out to have known too much all along.
  if rng.below(6) == 0 { report_spoiler(edit hunt, edit model, newcomer, seen, noon) }
}

fn link(edit hunt: Hunt, edit model: Model, edit rng: random.Rng) {
  (puzzle, feeder) = (rng.below(puzzle_count), rng.below(puzzle_count))
  hunt.link("{puzzle}", "{feeder}")
  model.links.push((puzzle, feeder))
}

// Makes or releases an earmark. Most are for a few people, so that they often clash.
fn change_earmarks(edit hunt: Hunt, edit model: Model, edit rng: random.Rng) {
  person = rng.below(if rng.below(2) == 0 { 4 } else { model.people_count })
  puzzle = rng.below(puzzle_count)
  if rng.below(4) == 0 {
    hunt.release_earmark("{person}", "{puzzle}")
    model.earmarks.retain(it => it != (person, puzzle))
    return
  }

  refusal = model.earmark_refusal(person, puzzle)
  hunt.earmark("{person}", "{puzzle}") catch problem {
    expect refusal == problem
    return
  }

  expect refusal is none
  model.earmarks.push_unique((person, puzzle))
}

fn random_policy(edit rng: random.Rng) -> Policy {
  if rng.below(8) == 0 { return Policy {} }

  Policy {
    group_size: u16(1 + rng.below(3)),
    required_solves: u16(1 + rng.below(2)),
    setbacks_before_revision: u16(1 + rng.below(2)),
    spare_groups: u16(rng.below(2)),
    session_minutes: u16(30 * (1 + rng.below(4))),
    stuck_minutes: u16(1 + rng.below(40)),
    max_hints: u16(rng.below(3)),
  }
}

fn take_step(edit hunt: Hunt, edit model: Model, edit rng: random.Rng) {
  model.now += 1m * (1 + rng.below(9))
  person = rng.below(model.people_count)
  puzzle = rng.below(puzzle_count)
  match rng.below(50) {
    0..=14 => form_group(edit hunt, edit model)
    15..=32 => report(edit hunt, edit model, edit rng)
    33..=36 => {
      model.drafts[puzzle].version += 1
      model.drafts[puzzle].is_withdrawn = false
      expect hunt.submit_draft("{puzzle}") == model.drafts[puzzle].version
    }
    37..=39 =>
      report_spoiler(edit hunt, edit model, person, puzzle, model.now - 1m * rng.below(120))
    40..=41 => link(edit hunt, edit model, edit rng)
    42..=44 => {
      until = model.now + 30m * rng.below(10)
      hunt.set_availability("{person}", :free_until(until))
      model.free_until[person] = until
    }
    45 => {
      hunt.set_availability("{person}", :away)
      model.free_until[person] = noon
    }
    46 => {
      // Half the time, the latest group never turns up either.
      absent = if rng.below(2) == 0 { model.attempts.last()?.members } else { none }
      for gone in (absent else []) + [person] {
        hunt.remove_volunteer("{gone}")
        model.free_until.retain((other, _) => other != gone)
        model.earmarks.retain(((other, _)) => other != gone)
      }
    }
    47 => {
      hunt.withdraw("{puzzle}")
      model.drafts[puzzle].is_withdrawn = true
    }
    48 => {
      model.drafts[puzzle].policy = random_policy(edit rng)
      hunt.set_policy("{puzzle}", model.drafts[puzzle].policy)
    }
    else => {
      restored = Hunt.restore(hunt.save())
      expect restored == hunt
      hunt = restored
    }
  }
}

fn expect_agreement(hunt: Hunt, model: Model) {
  for puzzle in all_puzzles() { expect hunt.verdict("{puzzle}") == model.verdict(puzzle) }
  expect hunt.reserves() == model.reserves()
  for puzzle in all_puzzles() {
    expect hunt.list_earmarks("{puzzle}") == model.list_earmarks(puzzle)
  }

  running = hunt.running_tests(model.now)
  expect running.size == model.attempts.count(it => it.ended is none)
  live = running.filter(it => it.advice is not :call_off).map(it => it.group.test.puzzle)
  expect Set.of(live).size == live.size
  for attempt in model.attempts.filter(it => it.ended is none) {
    expect running.first_where(it => it.group == attempt.group)?.advice == model.advice(attempt)
  }
}

test "a hunt agrees with a plain model" (seed: u64) {
  set_time_limit(120s)
  var rng = random.new(seed), hunt = Hunt.new()
  people_count = 10 + rng.below(12)
  var model = Model { people_count }
  for person in 0..people_count {
    hunt.set_availability("{person}", :free_until(noon + 24h))
    model.free_until[person] = noon + 24h
  }

  for puzzle in all_puzzles() {
    policy = random_policy(edit rng)
    author = rng.below(people_count)
    hunt.add_puzzle("{puzzle}", ["{author}"], policy, noon)
    model.drafts.push(Draft { policy })
    model.sightings.push(Sighting { person: author, puzzle, at: noon, is_in_test: false })
  }

  (has_earmarks, has_swaps) = (each(false, true), each(false, true))
  for _ in 0..rng.below(4) { link(edit hunt, edit model, edit rng) }
  if has_earmarks {
    for _ in 0..rng.below(30) { change_earmarks(edit hunt, edit model, edit rng) }
  }

  for _ in 0..120 {
    if has_earmarks and rng.below(4) == 0 { change_earmarks(edit hunt, edit model, edit rng) }
    take_step(edit hunt, edit model, edit rng)
    if has_swaps { try_swap(edit hunt, edit model, edit rng) }
    expect_agreement(hunt, model)
  }

  for puzzle in all_puzzles() {
    for person in 0..people_count {
      expect hunt.is_fresh("{person}", "{puzzle}") == model.is_fresh(person, puzzle)
    }
  }
}
