# Reviews

## 2027-01-09, at d540f20 (after swaps)
**No bug found.** One sentence that README.md called proved said too much, and some known gaps need the owner's decision. Both are below.

### What was tried
All of it went through throwaway Rust callers and a release build.
- **Random hunts.** 20,000 hunts of 200 steps were checked against a new model that judges from a plain log of sightings. They made 238,000 groups and 109,000 swaps, with ties, late reports, circular links, earmarks, changes of policy and restarts. Every group, verdict, piece of advice, reserve and earmark state agreed, as did each reason for refusing a swap.
- **Earlier builds.** 1,500 saves from each of three earlier builds open with the same verdicts, fresh people and running groups. With no swap, every answer matched the last build before swaps.
- **Odd input.** Empty, NUL, look-alike and 4 MB names, times 18,000 years away and beyond, the largest policy, and huge test numbers all work or are refused cleanly. A save that's cut short, doubled, zeroed or has any bit flipped is refused.
- **Size.** A whole hunt of 5,000 people and 1,861 puzzles takes 13 s. The slowest single call took 1.5 s, with 1,000 people and 100 finals that all share a feeder.
- README.md's first example and the caller's evening both run.

### Gaps for the owner to decide
Each was seen, and each follows README.md and NOTES.md. The worst come first. Policies are the default, volunteers are v1, v2 and so on, and times are minutes.

1. **One swap can leave two finals unable to pass.** Finals a and b use f, all have drafts, and there are 12 volunteers, which passes both. In a's first test, v4 steps in for v1. Then a and b get one solve each, and testing stops. The 5 fresh people who are left could pass either final, but each is held for the other. Should such a swap be refused, or come with a warning?
2. **The order of two reports can cost a whole group.** v4 steps in for v2 at 10, and v2 reads the solution at 11. If the spoiler is reported first, the swap gets `ShouldBeCalledOff`. In the other order, the test carries on. Should a swap that's dated before the spoiler save the test?
3. **So can using one `now` for both.** If the swap and the leaver's spoiler are both at 10, the advice is to call the test off, though the ticket lets a leaver read the solution "from then on". The same happens if `form_group` picks the leaver for g at 10, and g is later linked to f. This is an open question in NOTES.md.
4. **A final can be left with nobody.** Final m uses f, and there are 12 volunteers. Once m passes, f takes the other 6. A late hint then takes m's pass back, with 0 people fresh. With no spare groups and 9 volunteers, f takes the last 3 while m's last test is still running, so nobody can step in or try again. Should people be held a little longer?
5. **A wrong date or link can't be taken back.** After a swap that's dated tomorrow, that test's swaps get `SwapTooEarly` until then, and the leaver spoils it by reading the solution today. Progress that's dated tomorrow stops hints for a day. With 6 volunteers, a mistaken link between two passed puzzles undoes one's pass, and leaves nobody fresh for it.
6. **A swap's date isn't compared with results.** Someone who tested g from 0 to 30 can afterward be swapped into f at 10, so by the dates they were in two tests at once. And if a swap at 31 is followed by a solve that's dated 30, a late report that the newcomer saw the answer at 5 undoes a solve that they had no part in.
7. **A reserve can refuse a willing stand-in.** Final m uses f, only f has a draft, and there are 15 volunteers. A swap in f's test gets `HeldBackFor`, for the sake of m's spare groups. This is the other open question in NOTES.md.

The owner has already ruled on these, which still happen:
- A reserve can be filled by 12 people who are all away, while a feeder takes the only 3 who are free.
- Earmarking 6 of 9 volunteers for a feeder is accepted, and leaves its final 3.
- A feeder of four finals can get no group although one fits, and gets it once another volunteer is set `Away`.

### What's called proved
"A solve never leaves a final needing more people than it did" is proved only of the solved final's own need. Another final's `needed` in `reserves` can rise. One went from 12 to 24 when an unrelated puzzle passed, since that woke an older earmark of one of its 12 earmarked people. That follows the rules for earmarks, so it's README.md that has to change.

## 2027-01-09, at f25cf80 (a second look)
**No bug found.** This review looked where the one above didn't, and has six more gaps for the owner.

### What was tried
It went through throwaway Rust callers and a release build.
- **Seasons through the caller.** 1,500 seasons were played through `tick`, with 37,000 groups and 4,800 swaps. By a separate log of sightings, every tester was fresh and every pass was right. A twin that restarted before each tick gave the same chat and the same saves.
- **Rules that are only tested.** 30,000 hunts with just enough people all finished, though people came and went and some were already spoiled. In 400,000 small hunts, spare groups never made a final wait, and finals that were covered by earmarks held nobody back.
- **A search of every group,** in 300,000 tight hunts. `form_group` missed a group in 40, each with three or more unstacked finals, as README.md warns. A hunt built by hand shows that two stacks of two finals are enough too.
- **A service that stays up.** Memory stayed flat over 600,000 rounds of calls and refusals, and over 15,000 short-lived threads. Readers and writers on 16 threads with 64 KB stacks all got the right answers.
- **Going back a version.** Three earlier builds were each given 600 new saves. Each save was read exactly or refused, as README.md says.
- **Other shapes.** A hunt of 241 puzzles in 20 rounds takes 0.1 s, and no restore took much over 0.1 s. Only unlikely hunts were slow. With a chain of 300 puzzles, one `form_group` took 6 s. Adding 2,100 links after 4,202 tests took 40 s in all.
- **The crate's own docs** list `Hunt`'s five `every method` claims as "not proved". That label is wrong: in a scratch copy, `stet prove` refused a slip against each.

### Gaps for the owner to decide
Each was seen, and none breaks README.md or NOTES.md. The worst come first. Policies are the default, volunteers are v1, v2 and so on, and times are minutes.

1. **A tick can shut out a report of a mistake.** There are 9 volunteers. f's first group finds a mistake at 10, and v1 reads the solution at 11. If the spoiler is reported first, the tick at 12 calls the test off, and `Broken` then gets `AlreadyFinished`. Two more groups are spent on that draft, and it passes. A solve is lost in the same way. Should an earlier result replace `CalledOff`?
2. **A hint that's dated after a solve turns it into a setback.** A group solves at 19, but the service hears of it only after the tick at 20 has sent a hint. If that happens twice, a draft that two groups solved unaided needs a revision. Spoilers are compared with the time of the result. Should hints be too?
3. **Withdrawing a puzzle by mistake costs its pass.** The only way back is `submit_draft`, which starts again with no solves. With 6 volunteers, nobody is left to pass it again. Sending `submit_draft` twice, as a retry might, also starts a version, and has a running group called off. Should either be possible to undo?
4. **Groups that never turn up get a draft sent back.** Even if all its members have been removed as volunteers, a group gets hints from `tick` at 20 and 40, and is recorded as giving up at 60. After two such groups, a draft that nobody tried needs a revision. Should a group that never showed any sign of life be called off instead?
5. **Testing can stop with no shortage shown.** Final m uses f, both have drafts, and there are 12 volunteers. After one setback m passes, and f gets one solve and then has nobody left. Its verdict stays `NeedsTest`, and `reserves` is empty. With 14 volunteers and only f drafted, f gets no group, though m shows 14 fresh and 12 needed. Should the library say why a draft is waiting?
6. **A final is tested on a feeder that's known to be broken.** Final m uses f, and there are 21 volunteers. A group finds a mistake in f, and m then gets a draft and spends two groups. It stays passed when f is revised, and holds nobody back, even if f's answer changed. Should it wait, or is that for the editors?

Two smaller things that the notes leave out:
- Times are cut to whole microseconds, so two different times can tie. In a tiny hunt, `report_result` and then `form_group`, each with its own `SystemTime::now()`, tied in 78% of 10,000 tries. A late link between the two puzzles then undid the first one's pass.
- A new `group_size` doesn't judge earlier tests again. Two solves by one person each still pass a draft after the size goes back to 3.
