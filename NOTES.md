# Notes

## Open questions
None.

## Rules that must always hold
1. Nobody is asked to test a puzzle after seeing it or its answer, including through a related puzzle.
2. What someone has seen is never forgotten: not after a revision, not when they leave and come back, and not after a restart.
3. A draft passes only after the required number of unhinted, unspoiled solves of its current version.
4. No two groups that test a puzzle have a member in common, counting those who left or stepped in.
5. Testing a final never leaves another final with less than its minimum and room for the minimums of the related finals, or with less than it had if it was already below that.
6. Testing any other puzzle never takes people whom an unfinished final needs, spare groups included.
7. While no test is running, spare groups never make a final wait: if it would get a group were there no spare groups at all, it gets one.
8. Nobody is put in a group when they aren't free, or while they're in another.
9. A group that's stuck is put up for a hint, and one that's getting somewhere isn't. But a stuck group with no volunteer among its present members is put up to be called off.
10. Nobody is put in a group that would spoil them for another puzzle for which they have an active earmark.
11. `form_group` never returns `None` while a draft needs a test and a whole group of its own earmarked people are free for a session and in no other test.
12. Earmarks never affect who is fresh, or whether a solve counts. With no active earmark, they affect no group and no reserve.
13. A swap never changes a group's size, and never puts anyone in two running tests.
14. Whoever has been in a test, however briefly, is never fresh for that puzzle again.
15. Once a solve or a mistake is accepted, nothing replaces it, and a draft with a mistake never passes.
16. A puzzle never has two running tests that can still count.
17. A solve counts exactly when, by its time, the group had had no hint, and nobody had known too much while a member.

Rules 1, 5, 6, 8 and 10 cover a swap's newcomer too, as a group of one. So a swap never overrides a reserve or an earmark.

"Earmarked" means by an active earmark. Rules 5 to 7 count people this way:
- Someone who's earmarked for a puzzle is lost to every other final that's related to it. A final's own earmarked people count toward its need and its minimum.
- The room for a related final is its need, or minimum, less its earmarked people, and never below zero.
- A final whose own earmarked people cover its need leaves no room for others. The same goes for its minimum, when another final looks again.

## Other rules
- People and puzzles are named by the service's own ids, which are compared byte for byte.
- Times are taken on trust. Progress that's dated in the future puts off a hint until then, and a spoiler that's dated in the future has a running test called off at once. A swap takes effect at once too, whatever its date.
- Knowing a feeder's answer spoils someone for its final, and the reverse. Two puzzles that only feed the same final don't spoil each other.
- A spoiler is accepted for anyone, even someone who hasn't volunteered yet.
- A group's members count as having seen the puzzle as soon as it's formed, even if the test is then called off. They stay busy until a result is reported, or they're swapped out.
- A spoiler undoes a member's solve unless it was seen after the test ended or after they left it, or they stepped in after the solve. A tie undoes it. So a pass can be taken back.
- Two hints with the same time are one hint. For the reserves, a running test counts as hinted whatever the hint's date, until a solve shows that it came first.
- A link can't be removed, and is taken to have always been there. So a member's sighting of a puzzle that's now related is judged like any other spoiler. A tie undoes a solve here too, as when a service passes one `now` to `report_result` and then `form_group`. A link doesn't start a new version.
- A mistake or a setback counts against the version that was tested, even if the group was spoiled. A mistake outweighs any number of solves, and enough solves outweigh setbacks.
- A test that's running when its draft passes, or is sent back for setbacks, carries on. It could still find a mistake, or count under a new policy.
- A result that's dated before the start is refused, and one that's dated before a swap is accepted. A second result that's refused always gets `AlreadyFinished`, even if it's dated before the start.
- A result that replaces another doesn't stop a later test that has started, unless it's a mistake in the same draft.
- Changing a policy judges the existing tests again, so it can pass a draft or take a pass back.
- A withdrawn puzzle isn't tested and holds nobody back, until it gets a new draft.
- A final with no spare groups holds nobody back, and isn't in `reserves`, while an unhinted group works on its last solve.
- If a hinted group's setback will send a final back, people are held for the whole revision from the time of the hint.
- A final's minimum covers all its required solves if it has no draft, has been sent back, or is about to be sent back by a hinted group. It's never more than the final needs, so with no spare groups a running test does lower it.
- A final that finds no group looks again, with spare groups, before the next puzzle has its turn.
- A final that's short keeps the people it has until the editors act, except that another final may use its spare groups. An earmark is accepted even if it leaves a final short.
- The library doesn't plan which finals share testers: a final leaves room for the sum of the related finals. Editors can plan that with earmarks.
- Nor does it search every possible group: each look picks people in one pass.
- Volunteers who are away, or whose free time has run out, count toward a reserve. Those who have been removed don't.
- Finals are staffed first, and then other puzzles, each in the order they were added. A final doesn't wait for its feeders to pass, and holds nobody back once it has passed.
- A group takes first its puzzle's own earmarked people. Among them, and among the rest, it takes first those whom the fewest related finals could still use, then those who have seen the fewest puzzles, then those who volunteered earliest. An earmark's age plays no part, and a final that's covered by its earmarks still counts in this order.
- An earmark that could be refused for several reasons gets the first of these: an unknown puzzle, not a volunteer, not fresh, an active earmark for a related puzzle. The last names the oldest such earmark.
- Repeating an earmark keeps its age, whatever its state. One that's released and made again is the newest.
- An earmark that wakes makes the person's newer earmarks for related puzzles wait. It doesn't stop a test that they're already in.
- A swap that could be refused for several reasons gets the first in README.md's table. It names the oldest earmark that's in the way, or the first final that was added.
- A spoiler that a leaver sees at the very time of their swap harms the test.
- A swap in a final's test may use other finals' spare groups, even if another newcomer wouldn't have to. It may also leave its own final short.
- A swap is judged by what has been reported so far. So no swap saves a test once it has been called off, or once spoilers are in for two members, even if both left before they saw anything.
- A save that was edited by hand isn't covered. If its checksum was mended, a spoiled solve may still count.
