# Notes

## Open questions
- **Does knowing an earlier answer spoil someone for a final puzzle that uses it?** Taken as yes, since otherwise there would be nobody to hold back. It works the other way too: whoever has seen a final is taken to know every answer under it. Two puzzles that only feed the same final don't spoil each other.
- **What should happen when there are too few people for the finals?** Fresh eyes can't be given back, so the library keeps holding the people that it has, even if that stops other tests, and shows the shortage. The editors then recruit, or ask less of a final.
- **Should a reserve allow for finals that could share their testers?** Taken as no: a final leaves room for the sum of the related finals, which is safe but can show a shortage that isn't real. In a 5 by 5 grid of puzzles with a final for each row and column, no test starts with 32 volunteers, though 30 would cover every solve and spare group. The alternative is to plan which finals share people.
- **Is it worth searching every possible group?** Taken as no, since that can take exponential time. People are picked in one pass, so a puzzle that's related to three or more finals with almost nobody to spare may wait although a group would fit.
- **Should a late link undo a solve when the same people started the related puzzle at the very moment it ended?** Taken as yes, like any tie, at the cost of another test. A service that passes one `now` to `report_result` and then `form_group` makes such ties.
- **Should `restore` judge the tests against the sightings again?** Taken as no, since only `save` writes a save. If someone adds a spoiler to one by hand and mends its checksum, the spoiled solve still counts.

## Rules that must always hold
1. Nobody is asked to test a puzzle after seeing it or its answer, including through a related puzzle.
2. What someone has seen is never forgotten: not after a revision, not when they leave and come back, and not after a restart.
3. A draft passes only after the required number of unhinted, unspoiled solves of its current version.
4. No two groups that test a puzzle have a member in common.
5. Testing a final never leaves another final with less than its minimum and room for the minimums of the related finals, or with less than it had if it was already below that.
6. Testing any other puzzle never takes people whom an unfinished final needs, spare groups included.
7. While no test is running, spare groups never make a final wait: if it would get a group were there no spare groups at all, it gets one.
8. Nobody is put in a group when they aren't free, or while they're in another.
9. A group that's stuck is put up for a hint, and one that's getting somewhere isn't.

## Other rules
- People and puzzles are named by the service's own ids, which are compared byte for byte.
- Times are taken on trust. Progress that's dated in the future puts off a hint until then, and a spoiler that's dated in the future has a running test called off at once.
- A spoiler is accepted for anyone, even someone who hasn't volunteered yet.
- A group's members count as having seen the puzzle as soon as it's formed, even if the test is then called off. They stay busy until a result is reported.
- A spoiler undoes a member's solve unless it was seen after the test ended. A tie undoes it. So a pass can be taken back.
- Any hint that's reported undoes that group's solve, even after the result. Two hints with the same time are one hint.
- A link can't be removed, and is taken to have always been there. It undoes a solve if a member had seen a puzzle that's now related by the time the test ended. It doesn't start a new version.
- A mistake or a setback counts against the version that was tested, even if the group was spoiled. A mistake outweighs any number of solves, and enough solves outweigh setbacks.
- A test that's running when its draft passes, or is sent back for setbacks, carries on. It could still find a mistake, or count under a new policy.
- A test's first result stands. A second is refused, and so is one that's dated before the start.
- Changing a policy judges the existing tests again, so it can pass a draft or take a pass back.
- A withdrawn puzzle isn't tested and holds nobody back, until it gets a new draft.
- A final with no spare groups holds nobody back, and isn't in `reserves`, while an unhinted group works on its last solve.
- If a hinted group's setback will send a final back, people are held for the whole revision from the time of the hint.
- A final's minimum covers all its required solves if it has no draft, has been sent back, or is about to be sent back by a hinted group. It's never more than the final needs, so with no spare groups a running test does lower it.
- A final that finds no group looks again, with spare groups, before the next puzzle has its turn.
- Volunteers who are away, or whose free time has run out, count toward a reserve. Those who have been removed don't.
- Finals are staffed first, and then other puzzles, each in the order they were added. A final doesn't wait for its feeders to pass, and holds nobody back once it has passed.
- A group takes first those whom the fewest related finals could still use, then those who have seen the fewest puzzles, then those who volunteered earliest.
