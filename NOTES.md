# Notes

## Open questions
- **Should deleting a file withdraw its runs?** The spec only speaks of replacing one. For now the runs stay, so that tidying a drop folder can't empty a table.
- **Should a refused run get in by itself once the run in its way is corrected?** For now it doesn't, since a refused run "changes nothing". It's judged again when its own file next lands.
- **Should a run that recovers more than its length be refused?** The spec doesn't say so, and it happens when a stub from the last run comes up. For now it's accepted, and shows over 100%.

## Rules that must always hold
1. No millimetre of a hole is counted twice. A run that overlaps an accepted run of its hole is refused, and changes nothing.
2. A good run is never turned away. Runs that only touch, or are in different holes, don't overlap.
3. Rock quality counts only pieces of at least 100 mm, and never exceeds recovery.
4. Replacing a file replaces that file's runs, and leaves every other file's runs alone.
5. Every refusal is in the log, with the hole, the depths and the run that it overlaps.
6. A restart or a power cut loses no accepted run, and doesn't change which run came first.
