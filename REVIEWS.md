# Reviews

## 2027-01-09, at d540f20 (after swaps)
**No bug found.** One sentence that README.md called proved said too much, and some known gaps need the owner's decision. Both are below.

### What was tried
All of it went through throwaway Rust callers and a release build.
- **Random hunts.** 20,000 hunts of 200 steps were checked against a new model that judges from a plain log of sightings. They made 238,000 groups and 109,000 swaps, with ties, late reports, circular links, earmarks, changes of policy and restarts. Every group, verdict, piece of advice, reserve and earmark state agreed, as did each reason for refusing a swap.
- **Earlier builds.** 1,500 saves from each of three earlier builds open with the same verdicts, fresh people and running groups. With no swap, every answer matched the last build before swaps.
- **Odd input.** Empty, NUL, look-alike and 4 MB names, times 18,000 years away and beyond, the largest policy, and huge test numbers all work or are refused cleanly. A save that's cut short, doubled, zeroed or has any bit flipped is refused.
- **Size.** A whole hunt of 5,000 people and 1,861 puzzles takes 13 s. The slowest single call took 1.5 s, with 1,000 people and 100 finals that all share a feeder.
- README.md's first example and the caller's evening both run.

### Gaps for the owner to decide
Each was seen, and each follows README.md and NOTES.md. The worst come first. Policies are the default, volunteers are v1, v2 and so on, and times are minutes.

1. **One swap can leave two finals unable to pass.** Finals a and b use f, all have drafts, and there are 12 volunteers, which passes both. In a's first test, v4 steps in for v1. Then a and b get one solve each, and testing stops. The 5 fresh people who are left could pass either final, but each is held for the other. Should such a swap be refused, or come with a warning?
2. **The order of two reports can cost a whole group.** v4 steps in for v2 at 10, and v2 reads the solution at 11. If the spoiler is reported first, the swap gets `ShouldBeCalledOff`. In the other order, the test carries on. Should a swap that's dated before the spoiler save the test?
3. **So can using one `now` for both.** If the swap and the leaver's spoiler are both at 10, the advice is to call the test off, though the ticket lets a leaver read the solution "from then on". The same happens if `form_group` picks the leaver for g at 10, and g is later linked to f. This is an open question in NOTES.md.
4. **A final can be left with nobody.** Final m uses f, and there are 12 volunteers. Once m passes, f takes the other 6. A late hint then takes m's pass back, with 0 people fresh. With no spare groups and 9 volunteers, f takes the last 3 while m's last test is still running, so nobody can step in or try again. Should people be held a little longer?
5. **A wrong date or link can't be taken back.** After a swap that's dated tomorrow, that test's swaps get `SwapTooEarly` until then, and the leaver spoils it by reading the solution today. Progress that's dated tomorrow stops hints for a day. With 6 volunteers, a mistaken link between two passed puzzles undoes one's pass, and leaves nobody fresh for it.
6. **A swap's date isn't compared with results.** Someone who tested g from 0 to 30 can afterward be swapped into f at 10, so by the dates they were in two tests at once. And if a swap at 31 is followed by a solve that's dated 30, a late report that the newcomer saw the answer at 5 undoes a solve that they had no part in.
7. **A reserve can refuse a willing stand-in.** Final m uses f, only f has a draft, and there are 15 volunteers. A swap in f's test gets `HeldBackFor`, for the sake of m's spare groups. This is the other open question in NOTES.md.

The owner has already ruled on these, which still happen:
- A reserve can be filled by 12 people who are all away, while a feeder takes the only 3 who are free.
- Earmarking 6 of 9 volunteers for a feeder is accepted, and leaves its final 3.
- A feeder of four finals can get no group although one fits, and gets it once another volunteer is set `Away`.

### What's called proved
"A solve never leaves a final needing more people than it did" is proved only of the solved final's own need. Another final's `needed` in `reserves` can rise. One went from 12 to 24 when an unrelated puzzle passed, since that woke an older earmark of one of its 12 earmarked people. That follows the rules for earmarks, so it's README.md that has to change.
