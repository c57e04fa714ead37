# Notes

## Open questions
None.

## Rules that must always hold
Here a swap's newcomer is a group of one, and "earmarked" means by an active earmark.

1. Nobody is asked to test a puzzle after seeing it or its answer, including through a related puzzle. Whoever has been in a test, however briefly, has seen it, so no two groups on a puzzle have a member in common.
2. What someone has seen is never forgotten: not after a revision, not when they leave and come back, and not after a restart.
3. A draft passes only after the required number of solves of its current version. A solve counts exactly when, by its time, the group had had no hint, and nobody had known too much while a member.
4. Once a solve or a mistake is accepted, nothing replaces it, and a draft with a mistake never passes.
5. A puzzle never has two running tests that can still count.
6. Nobody joins a test when they aren't free, or while they're in another that's running. A swap never changes a group's size.
7. A group that's stuck is put up for a hint, or to be called off if none of its present members is a volunteer. One that's getting somewhere isn't put up for a hint.
8. A test never takes people whom another unfinished final is to keep, so a final that's already short keeps all that it has. Against a final's test, it keeps its minimum and room for the minimums of the related finals. Against any other test, it keeps its whole need and room, spare groups included.
9. While no test is running, spare groups never make a final wait: if it would get a group were there no spare groups at all, it gets one.
10. Nobody is put in a group that would spoil them for another puzzle for which they're earmarked.
11. `form_group` never returns `None` while a draft needs a test and a whole group of its own earmarked people are free for a session and in no other test.
12. Earmarks never affect who is fresh, or whether a solve counts. Only an active one affects a group or a reserve.

## Other rules

### Reports
- People and puzzles are named by the service's own ids, which are compared byte for byte.
- Times are taken on trust. Progress that's dated in the future puts off a hint until then, and a spoiler that's dated in the future has a running test called off at once. A swap takes effect at once too, whatever its date.
- A spoiler is accepted for anyone, even someone who hasn't volunteered yet.
- A link is taken to have always been there, so a member's sighting of a puzzle that's now related is judged like any other spoiler. A tie undoes a solve here too, as when a service passes one `now` to `report_result` and then `form_group`. A link doesn't start a new version.
- Two hints with the same time are one hint.
- A hint that's dated after a solve doesn't make it a setback, and one that's dated after a test's end changes no verdict.
- A result that's dated before the start is refused, and one that's dated before a swap is accepted. A second result that's refused always gets `AlreadyFinished`, even if it's dated before the start.

### Verdicts
- A mistake or a setback counts against the version that was tested, even if the group was spoiled. Enough solves outweigh any setbacks.
- A test that's running when its draft passes, or is sent back for setbacks, carries on. It could still find a mistake, or count under a new policy.
- Advice to call off a group with no volunteers is only advice. Until a result is reported, the test can count and someone may step in.
- A result that replaces another doesn't stop a later test that has started, unless it's a mistake in the same draft.
- A new policy judges the existing tests again, so it can pass a draft or take a pass back. A new `group_size` doesn't: it applies only to later groups, and an earlier solve counts whatever the size of its group.
- A withdrawn puzzle isn't tested and holds nobody back, until it gets a new draft.

### Groups
- Finals are staffed first, and then other puzzles, each in the order they were added. A final doesn't wait for its feeders to pass. Only if it finds no group does it look again, with other finals' spare groups, and it does that before the next puzzle has its turn.
- A group takes first its puzzle's own earmarked people, whatever the earmarks' ages. Among them, and among the rest, it takes first those whom the fewest related finals could still use, even finals that are covered by their earmarks. Then come those who have seen the fewest puzzles, and then those who volunteered earliest.
- A group's members count as having seen the puzzle as soon as it's formed, even if the test is then called off. They stay busy until a result is reported, or they're swapped out.

### Reserves
- Volunteers who are away, or whose free time has run out, count toward a reserve. Those who have been removed don't.
- Someone who's earmarked for a puzzle is lost to every other related final, in `reserves` too. A final's own earmarked people count toward its need and its minimum.
- A final leaves room for the sum of the related finals that aren't under it. The room for each is its need, or its minimum, less its earmarked people, and never below zero. `reserves` counts whole needs, with spare groups.
- A final whose own earmarked people cover its need leaves no room for others. The same goes for its minimum, when another final is looking for spare groups.
- An unhinted group that's testing a final stands for one of the solves in its need. So a final with no spare groups holds nobody back, and isn't in `reserves`, while such a group works on its last solve.
- A running test counts as hinted whatever the hint's date, until a solve shows that it came first. If its setback will send a final back, people are held for the whole revision from the time of the hint.
- A final's minimum includes the solve that's being tried now, but is never more than its need. It covers all the required solves if the final has no draft, has been sent back, or is about to be sent back by a hinted group.

### Earmarks
- An earmark may be for any puzzle, drafted or not. It's refused for the first of these that fits: the puzzle is unknown, or the person isn't a volunteer, isn't fresh for it, or has an active earmark for a related puzzle. The last names the oldest such earmark.
- Repeating an earmark changes nothing, so it keeps its age, whatever its state. One that's released and made again is the newest.
- An earmark that wakes makes the person's newer earmarks for related puzzles wait. It doesn't stop a test that they're already in.

### Swaps
- A swap is refused for the first of these that fits:
  - The test is unknown (`UnknownTest`), has a result (`AlreadyFinished`), or can no longer count and isn't saved by this swap (`ShouldBeCalledOff`).
  - The time is before the test's start or its last swap (`SwapTooEarly`).
  - The leaver isn't a member now (`NotAMember`). They needn't still be a volunteer.
  - The newcomer isn't a volunteer (`NotAVolunteer`), isn't fresh for the puzzle (`NotFresh`), is in a running test (`Busy`), or isn't free for a whole session from that time (`NotFree`).
  - The newcomer is earmarked for another related puzzle (`EarmarkedElsewhere`, which names the oldest such earmark).
  - Taking the newcomer would break rule 8 for a final (`HeldBackFor`, which names the first that was added).
- The newcomer has seen the puzzle from the time of the swap, and may leave in turn. What they knew doesn't harm a solve that's dated before that time. A solve from that very time is harmed, and so is a test whose leaver saw a spoiler at that very time.
- The test keeps its number, version and hints. A swap isn't progress, so it doesn't put off a hint.
- A swap in a final's test may use other finals' spare groups, even if another newcomer wouldn't have to.
- A swap is judged by what has been reported so far. So no swap saves a test once spoilers are in for two members, even if both left before they saw anything.
