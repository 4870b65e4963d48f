# Notes

## Rules that must always hold
README.md's limits say where the program is known to fall short of these.

1. No millimetre of a hole is counted twice. A run that overlaps an accepted run of its hole is refused, and changes no accepted run.
2. A good run is never turned away. Runs that only touch, or are in different holes, don't overlap.
3. Rock quality counts only pieces of at least 100 mm, and never exceeds recovery.
4. Replacing a file replaces that file's runs. A file that's still in the drop folder never loses a run to another file.
5. Every refusal is in the log, with the hole, the depths and the run that it overlaps.
6. A restart or a power cut loses no accepted run, and doesn't change which run came first.
7. Once the watcher has caught up, each valid run that a readable file in the drop folder lists is in its hole's table, or overlaps a run that is.
8. Letting a run in, or taking one over, never pushes an accepted run out.
9. Once the watcher has caught up, also after a restart or a power cut, the list has every problem that stands, once, and nothing else.
10. Each millimetre from a hole's first run to its last is in exactly one accepted run, listed gap or excused gap.
11. The summary agrees with the tables and the list.
12. `uncored_mm` and `excess_mm` never cause a refusal, change a figure or make a run count as changed.
13. No recovery in a table or in the summary is over 100.0.
14. One run's excess never makes up for another run's loss.
15. A watcher doesn't run on once DROP or OUT has been replaced, and never changes another watcher's results.
16. No accepted run leaves the tables without a word. A crash may repeat the report, but can't lose it.
17. A new run is never refused for another new run that landed after it, or that's further down the same file. README.md gives this rule's exceptions, under "Limits on which run wins".

## Other rules
These are the ones that neither SPEC.md nor README.md gives.

Which files are read
- Any `.csv` file below DROP counts, at any depth, unless its name or a folder's begins with `.` or `~`.
- Symbolic links aren't followed. A linked tablet file is refused, and a linked rig folder gets a warning at the start.
- For another user's file, the watcher waits for its close, or for a minute without a write. One that's read half written, because the watcher has only just seen its folder, is read again at its close.
- A file that's empty, unreadable, not CSV or without the five columns is refused whole. It then has no waiting runs or bad rows, and takes over nothing. An unreadable one is tried again whenever anything that's watched changes.

Rows
- Columns may be in any order and any case. Other columns, blank rows and spaces around a cell are ignored.
- A bad row is refused by itself, and the file's other rows still count. A row is bad if it hasn't a cell for every column of its header, if a depth is negative, or if its run isn't at least 1 mm long.
- A hole's name is put in capitals, so `ddh-1` is `DDH-1`. It may have up to 80 bytes, so that it fits in its table's name, where anything but ASCII letters, digits and `-._~` is percent-encoded. A name with a character that can't be seen, or with a no-break or other special space inside it, is refused. Other differences, such as `DDH-1` and `DDH-01`, make separate holes.
- An excuse is written as a depth is. Any other value, or a repeated column, counts as blank.
- An accepted run keeps its row's latest excuses, also after its file has gone or is refused whole. One from a ledger that has none gets them when its file is read at the start.

The order of judging
- A run is unchanged if it has the same hole, depths, recovered length and sound length, as they were logged. A file's unchanged runs, and those that it takes over, keep their places ahead of its new rows.
- Files that landed while the watcher was off go by their modification times. A change of mode isn't a landing. Where a busy watcher has to go by a file's times, they're only good to a few milliseconds.
- The files that a new folder already has when the watcher sees it are placed among the other landings by when Linux last saw each file change, and no earlier than the folder itself. A later save or `chmod` counts as such a change, but moving a subfolder into the new folder doesn't. Those with no other landing between them go by their modification times.
- Files land together if the watcher is off, busy or holding up an overlap between two files, during which the log and the tables wait. Their new runs are judged as if all their withdrawals had come first. A run that's refused keeps its turn if its file is saved again meanwhile, but gets no second try if its file has gone or is refused whole.
- A copy of a run in the tables goes behind that run's correction, if they land together. A correction is a row of the run's own file that overlaps it, in a version that no longer lists it.
- Waiting runs get in or take over after the rows that have just landed: the file with the oldest modification time first, then by path, and within a file from the first line down. They go on waiting over a restart or a power cut, but don't get in from a file that's half written.

Files that have gone
- A name that only a link leads to, or that's now a folder's, has gone. One that's used again by a file that lands together with the rename hasn't.
- If an old name can't be looked up, the renamed file is treated as a copy, and is judged again at the next start.
- A waiting copy waits 0.2 s for its original at a start too, but a file that lands takes over at once.
- A run that's taken over has its new row's file, line and excuses. Its new row isn't logged as refused, unless that had already been written.
- A file that has gone, and has left no runs or had one taken over, is judged afresh if it comes back. Any other that comes back with the same contents and time isn't, but its refused runs wait again.

The logs
- A file's refusals are logged each time that it lands, with the time in UTC, and not while its runs wait. A restart doesn't repeat them, except for a file that still can't be opened, one whose old name couldn't be looked up, or one that a crash interrupted.
- A run that gets in is reported with its file, line, hole and depths, and perhaps twice if a crash interrupts that.
- A withdrawn run is reported with the file and line that its table showed. One that comes and goes while an overlap holds up the tables was never in them, and isn't reported.
- If refusals.csv is newer than ledger.json at a start, as after a crash, it's replaced by a copy of itself, so follow it with `tail -F`.
- While another program holds an `flock` on refusals.csv, the watcher stops at its next refusal, and carries on once that's released.

The tables, the list and the summary
- Each CSV file in OUT begins with a byte-order mark.
- A hole's figures leave out depths that no run covers, and halves round up. A hole with no runs has no table.
- Paths and holes' names are sorted by their bytes, so `DDH-10` comes before `DDH-2`.
- A gone file's accepted runs still have their gaps and excesses listed. A file that's being written keeps its rows in the list until it's read. So do the files in a folder that can't be entered, but a start can't see those.
- A start writes the tables again from the ledger, and logs nothing for that. It leaves alone those that the ledger doesn't know. The list and the summary follow once the files have been read, but if either is missing, both are first made from the ledger alone.

Exits
- The watcher exits with 1 if it can't write to OUT, if another watcher is using OUT, if the ledger is damaged or if DROP is missing. The next start catches up. It exits with 2 for a wrong command line, or if OUT/holes and DROP aren't apart.
- It checks DROP's and OUT's paths each second. If one leads elsewhere or can't be looked up, it stops at once, as if it were killed. It keeps both folders open, so their disks can't be unmounted while it runs.
