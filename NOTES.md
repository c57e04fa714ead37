# Notes

## Open questions
- **Does knowing an earlier answer spoil someone for a final puzzle that uses it?** Taken as yes, since otherwise there would be nobody to hold back. It works the other way too: whoever has seen a final is taken to know every answer under it. Two puzzles that only feed the same final don't spoil each other.
- **What should happen when there are too few people for the finals?** Fresh eyes can't be given back, so the library keeps holding the people that it has, even if that stops other tests, and shows the shortage. The editors then recruit, or ask less of a final.

## Rules that must always hold
1. Nobody is asked to test a puzzle after seeing it or its answer, including through a related puzzle.
2. What someone has seen is never forgotten: not after a revision, not when they leave and come back, and not after a restart.
3. A draft passes only after the required number of unhinted, unspoiled solves of its current version.
4. No two groups that test a puzzle have a member in common.
5. Testing one puzzle never takes people whom an unfinished final puzzle still needs.
6. Nobody is put in a group when they aren't free, or while they're in another.
7. A group that's stuck is put up for a hint, and one that's getting somewhere isn't.
