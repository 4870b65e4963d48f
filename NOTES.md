# Notes

## Open questions
- **Do the tablets ever rename a file and reuse its name,** as by moving today.csv to day1.csv and starting a new today.csv? That can look just like a backup followed by a correction, and no rule suits both. For now:
  - If the two files land together, today.csv's rows go first, and day1.csv is judged as a new file. So a typo in the new today.csv can displace one of day1.csv's runs, which is logged. And a backup that lands with a correction brings back a run that the correction deleted or moved to another hole.
  - If day1.csv lands earlier and isn't recognised as a rename, because today.csv is still there, even if empty or unreadable, or because rows were added, its old rows are refused. The new today.csv then withdraws them, and **they're missing from the tables until day1.csv is touched.** The other choice is to hand a withdrawn run to any file that still lists it, which would let every backup bring runs back.
- **Should a file take over the runs of one that's gone, if it lists them all?** For now its contents have to be just the same, when it lands. So a file stays refused for overlapping its old name if it's renamed and added to, renamed while it's refused whole, or copied and then deleted and edited. Saving just the header under the old name, and touching the file, mends that.
- **Will the watcher run as the user that owns the tablet files?** If not, Linux won't say whether one is still being written. One that's half written at a start is then read as it stands, and until its close the runs in its missing half are withdrawn, so another file's typo can take their place. The other choice is to make such files wait a minute at each start.
- **Should a start remove tables that the ledger doesn't know?** There can be some after an older ledger.json is restored. For now they stay, out of date, since one may be the only record of its runs.
- **Should deleting a file withdraw its runs?** The spec only speaks of replacing one. For now the runs stay, so that tidying a drop folder can't empty a table.
- **Should a refused run get in by itself once the run in its way is corrected?** For now it doesn't, since a refused run "changes nothing". It's judged again when its own file next lands. Only a correction that lands together with it lets it in.
- **Should a run that recovers more than its length be refused?** The spec doesn't say so, and it happens when a stub from the last run comes up. For now it's accepted, and shows over 100%.

## Rules that must always hold
1. No millimetre of a hole is counted twice. A run that overlaps an accepted run of its hole is refused, and changes nothing.
2. A good run is never turned away. Runs that only touch, or are in different holes, don't overlap.
3. Rock quality counts only pieces of at least 100 mm, and never exceeds recovery.
4. Replacing a file replaces that file's runs, and leaves every other file's runs alone.
5. Every refusal is in the log, with the hole, the depths and the run that it overlaps.
6. A restart or a power cut loses no accepted run, and doesn't change which run came first.

## Other rules
Files
- Any `.csv` file below DROP counts, at any depth, unless its name or a folder's begins with `.` or `~`. Other files are ignored.
- Symbolic links aren't followed. A linked tablet file is refused, and a linked rig folder gets a warning at the start.
- A file isn't read while it's open for writing. If it's another user's, the watcher waits for its close, or for a minute without a write. Such a file that's already half written when the watcher first sees its folder is read as it stands, and again at its close.
- Files are judged in the order that they land. Those that landed while the watcher was off go by their modification times. So do the files that a new folder already has when the watcher sees it, which land together.
- A run isn't refused for one that's withdrawn by a file that lands together with it. That means while the watcher is off or busy, or within 0.2 s, or within 5 s if that file is already being written. So an overlap between two files can hold up the log and the tables for that long.
- A file that's empty, unreadable, not CSV or without the five columns is refused whole, and its earlier runs stay. An unreadable one is tried again whenever anything that's watched changes.
- A file that has the same contents as one that's gone is taken to be that file renamed, and takes over its runs, or those of all such files. One that's renamed and edited before the watcher sees it is a new file, so withdraw the old name's runs first. One that's refused whole takes over nothing.
- If the old name can't be looked up, the file is treated as a copy, and is judged again at the next start. An old name that only a link leads to counts as gone.
- A file that has gone and left no runs is forgotten, so it's judged afresh if it comes back. One that left runs under its name, and comes back with the same contents and time, isn't.

Runs
- Columns may be in any order and any case. Other columns, blank rows and spaces around a cell are ignored.
- A bad row is refused by itself, and the file's other rows still count. If it was an edit of an accepted run, that run is gone until the row is mended.
- Within a file, the runs that were accepted before and haven't changed keep their place. The rest are judged from the first line down.
- Depths can't be negative, and a run has to be at least 1 mm long.
- A hole's name is put in capitals, so `ddh-1` is `DDH-1`. It may have up to 80 bytes, so that it fits in its table's name, where anything but ASCII letters, digits and `-._~` is percent-encoded. A name with a character that can't be seen, or with a no-break or other special space inside it, is refused. Other differences, such as `DDH-1` and `DDH-01`, make separate holes.

Output
- A hole's figures are weighted by length, and leave out depths that no run covers. Halves round up.
- A hole with no runs has no table.
- A file's refusals are logged each time that it lands, with the time in UTC. A restart doesn't repeat them, except for a file that still can't be opened, one whose old name couldn't be looked up, or one that a crash interrupted.
- While another program holds an `flock` on refusals.csv, the watcher stops at its next refusal, and carries on once that's released.
- The watcher exits with 1 if it can't write to OUT, if another watcher is using OUT, if the ledger is damaged or if DROP is missing. The next start catches up. It exits with 2 for a wrong command line, or if OUT/holes and DROP aren't apart.
