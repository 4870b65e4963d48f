# Notes

## Rules that must always hold
1. No millimetre of a hole is counted twice. A run that overlaps an accepted run of its hole is refused, and changes no accepted run.
2. A good run is never turned away. Runs that only touch, or are in different holes, don't overlap.
3. Rock quality counts only pieces of at least 100 mm, and never exceeds recovery.
4. Replacing a file replaces that file's runs. A file that's still in the drop folder never loses a run to another file.
5. Every refusal is in the log, with the hole, the depths and the run that it overlaps.
6. A restart or a power cut loses no accepted run, and doesn't change which run came first.
7. Once the watcher has caught up, each valid run that a readable file in the drop folder lists is in its hole's table, or overlaps a run that is.
8. Letting a run in, or taking one over, never pushes an accepted run out.
9. Once the watcher has caught up, also after a restart or a power cut, the list has every problem that stands, once, and nothing else.
10. Each millimetre from a hole's first run to its last is in exactly one accepted run, listed gap or excused gap.
11. The summary agrees with the tables and the list.
12. `uncored_mm` and `excess_mm` never cause a refusal, change a figure or make a run count as changed.
13. No recovery in a table or in the summary is over 100.0.
14. One run's excess never makes up for another run's loss.
15. A watcher doesn't run on once DROP or OUT has been replaced, and never changes another watcher's results.
16. No accepted run leaves the tables without a word. A crash may repeat the report, but can't lose it.
17. A new run is never refused for another new run that landed after it, or that's further down the same file. README.md gives this rule's exceptions, under "Limits on which run wins".

## Other rules
Files
- Any `.csv` file below DROP counts, at any depth, unless its name or a folder's begins with `.` or `~`. Other files are ignored.
- Symbolic links aren't followed. A linked tablet file is refused, and a linked rig folder gets a warning at the start.
- A file isn't read while it's open for writing. If it's another user's, the watcher waits for its close, or for a minute without a write. Such a file that's already half written when the watcher first sees its folder is read as it stands, and again at its close. Until then the runs in its missing half are withdrawn, so another file's can take their place.
- Files are judged in the order that they land. Those that landed while the watcher was off go by their modification times. A change of mode isn't a landing. Where a busy watcher has to go by a file's times, they're only good to a few milliseconds.
- The files that a new folder already has when the watcher sees it are placed among the other landings by when Linux last saw each file change, and no earlier than the folder itself. A later save or `chmod` counts as such a change, but moving a subfolder into the new folder doesn't. Those with no other landing between them go by their modification times.
- A run isn't refused for one that's withdrawn by a file that lands together with it. That means while the watcher is off or busy, or within 0.2 s, or within 5 s if that file is already being written. So an overlap between two files can hold up the log and the tables for that long.
- The new runs of files that land together are judged as if those withdrawals had come first. One that's refused keeps its turn if its file is saved again meanwhile, but gets no second try if its file has gone or is refused whole.
- A copy of a run in the tables goes behind the correction of that run, if they land together. A correction is a row of the run's own file that overlaps it, in a version that no longer lists it.
- A file that's empty, unreadable, not CSV or without the five columns is refused whole, and its earlier runs stay. An unreadable one is tried again whenever anything that's watched changes.
- Deleting a file leaves its accepted runs in the tables.
- A run is unchanged, and so can be taken over, if it has the same hole, depths, recovered length and sound length. It keeps its place ahead of the file's new rows, shows its new file and line, and isn't logged as refused. A file that's refused whole takes over nothing.
- If a file is renamed and a new one lands under its old name together with it, the old name isn't gone. So a typo in the new file counts as a correction, and can displace one of the renamed file's runs, which is logged and waits.
- If the old name can't be looked up, the file is treated as a copy, and is judged again at the next start. An old name that only a link leads to, or that's now a folder's, counts as gone.
- A file that has gone, and has left no runs or had one taken over, is judged afresh if it comes back. Any other that comes back with the same contents and time isn't, but its refused runs wait again.

Runs
- Columns may be in any order and any case. Other columns, blank rows and spaces around a cell are ignored.
- A row needs a cell for every column of its header, `uncored_mm` and `excess_mm` included, since a short row may have lost a figure anywhere.
- A bad row is refused by itself, and the file's other rows still count. If it was an edit of an accepted run, that run is gone until the row is mended.
- Within a file, the runs that were accepted before and haven't changed keep their place. The rest are judged from the first line down.
- A run that recovers more than its length is accepted, and counts for just its length, even if its excess is excused. That goes for its sound pieces too, in its own RQD and in its hole's. Everything but the percentages goes by the lengths that were logged, so 3100 and 3200 mm recovered make different runs.
- Depths can't be negative, and a run has to be at least 1 mm long.
- A hole's name is put in capitals, so `ddh-1` is `DDH-1`. It may have up to 80 bytes, so that it fits in its table's name, where anything but ASCII letters, digits and `-._~` is percent-encoded. A name with a character that can't be seen, or with a no-break or other special space inside it, is refused. Other differences, such as `DDH-1` and `DDH-01`, make separate holes.

Waiting runs
- A run waits only while its file is in the drop folder and that file's latest version lists it. A version that's refused whole lists nothing, and neither does one that's unreadable or half written.
- The rows of the files that have just landed are judged first. Waiting runs follow: the file with the oldest modification time first, then by path, and within a file from the first line down.
- A run that gets in is reported on standard error, with its file, line, hole and depths, and perhaps twice if a crash interrupts that. One that still can't get in isn't logged again until its own file lands again.
- Runs go on waiting over a restart or a power cut, and get in at the start if there's room.
- A waiting run takes over the same run, unchanged, from a file that has gone, and is reported as getting in. The waiting order picks among copies.
- For that, a file has gone once the watcher has found it missing for 0.2 s, at a start too. A file that lands doesn't wait for this. A copy's refusal isn't logged if it takes over while that's still held up.

Problems and the summary
- The list has each file in the drop folder that's refused whole, each bad row in the latest version of a file there, each waiting run, and each gap and excess that isn't excused. A gone file's accepted runs still have their gaps and excesses.
- Gaps and excesses are accepted, and aren't logged.
- An unreadable file is listed as refused whole, in place of its bad rows and waiting runs. One that's being written keeps its rows until it's read. So do the files in a folder that can't be entered, but a start can't see those.
- `uncored_mm` excuses the gap just above its run, and `excess_mm` its run's excess, only while that's exactly so many millimetres. Either is written as a depth is. Any other value, or a repeated column, counts as blank.
- An accepted run keeps its row's latest excuses, also after its file has gone or is refused whole. One that's taken over gets its new row's, and one from a ledger that has none gets them when its file is read at the start.
- Paths and holes' names are sorted by their bytes, so `DDH-10` comes before `DDH-2`.
- Both files are written just after the tables. If either is missing at a start, both are first made from the ledger alone, and are complete once the files have been read.

Output
- A hole's figures are weighted by length, and leave out depths that no run covers. Halves round up.
- A hole with no runs has no table.
- A withdrawn run is reported with the file and line that its table showed. One that comes and goes while an overlap holds up the tables was never in them, and isn't reported.
- A start works out the figures again from the ledger, also for runs whose file has gone, and logs nothing for that. The tables come first, and the summary once the files have been read.
- A start leaves alone the tables that the ledger doesn't know, as after an older ledger.json is restored.
- A file's refusals are logged each time that it lands, with the time in UTC. A restart doesn't repeat them, except for a file that still can't be opened, one whose old name couldn't be looked up, or one that a crash interrupted.
- If refusals.csv is newer than ledger.json at a start, as after a crash, it's replaced by a copy of itself, so follow it with `tail -F`.
- While another program holds an `flock` on refusals.csv, the watcher stops at its next refusal, and carries on once that's released.
- The watcher exits with 1 if it can't write to OUT, if another watcher is using OUT, if the ledger is damaged or if DROP is missing. The next start catches up. It exits with 2 for a wrong command line, or if OUT/holes and DROP aren't apart.
- It also exits with 1, within 5 s, once DROP's or OUT's path leads to another folder or can't be looked up. It checks each second, and then stops at once, as if it were killed. It keeps both folders open, so their disks can't be unmounted while it runs.
