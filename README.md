# Core run intake watcher

Watches the core shed's drop folders on Linux, and works out recovery and rock quality (RQD) as the logging tablets' files land. A run is refused if its depths overlap a run that's already accepted for the same hole.

## Running it
Build it with `stet release -o out/core-intake`. Then `core-intake DROP OUT` watches the rigs' folders in DROP, which has to be on a local disk, and writes to OUT. It runs until it's stopped, or until DROP's or OUT's path no longer leads to the folder that it started with, as when a new season is begun. It then says so and exits with 1, within 5 seconds. Run it as the user that owns the tablet files. Otherwise Linux won't say which are still being written, and one that's half written at a start is read as it stands. To try it:

```sh
mkdir -p tmp/drop/rig1
out/core-intake tmp/drop tmp/results &
cat > tmp/drop/rig1/day1.csv <<END
hole,from_mm,to_mm,recovered_mm,pieces_mm
DDH-01,0,3000,2900,1200 1200 80
DDH-01,3000,4000,500,100 99
DDH-01,3900,7000,3000,1500 1500
END
sleep 1
cat tmp/results/holes/DDH-01.csv tmp/results/*.csv
kill $!
```

The first two runs make this table. The third overlaps the second, and is refused.

```text
from_mm,to_mm,recovered_mm,sound_mm,recovery_pct,rqd_pct,hole_recovery_pct,hole_rqd_pct,file,line
0,3000,2900,2400,96.7,80.0,96.7,80.0,rig1/day1.csv,2
3000,4000,500,100,50.0,10.0,85.0,62.5,rig1/day1.csv,3
```

A tablet file is UTF-8 CSV, named `*.csv`, with the five columns above. Lengths and depths are whole millimetres, and pieces are separated by spaces or semicolons. It may also have `uncored_mm` and `excess_mm`, which are explained below.

| In OUT | What it has |
|-|-|
| `holes/HOLE.csv` | The hole's runs by depth. `sound_mm` is the total of the pieces of at least 100 mm. Recovery and RQD are percentages of the run's length, and the `hole_` columns cover all the runs down to that row. |
| `refusals.csv` | Each refusal, with its file, line, hole, depths and reason, and the run that it overlaps. These go to standard error too. |
| `problems.csv` | What needs fixing now, by file and line. A row leaves when its problem ends. |
| `summary.csv` | A row for each hole: how many runs it has, its first and last depths, the length drilled, its recovery and RQD, and how many rows of `problems.csv` name it. |
| `ledger.json` | The record of what has been accepted. Back it up, and don't edit it. If you restore it, move `holes/` aside, or old tables may be left there. The runs that a restore drops aren't reported. |

- **To correct a run,** replace its file. The file's new runs take the place of its old ones.
- **A run that's refused only for an overlap waits,** for as long as its file is in DROP and lists it. It gets in by itself once no accepted run overlaps it, and standard error then says `run got in`. Its refusal stays in the log.
- **To withdraw a file's runs,** replace it with just the header. Deleting it leaves them in the tables.
- **When a run leaves the tables,** standard error says `run withdrawn`, with the file, line, hole, depths and lengths that it had. That includes the old version of an edited run, even if the edit is refused, but not a run that has only moved to another file or line. It isn't a refusal, so the log and the list don't show it.
- **A file can be renamed,** even with edits. When a file lands, it takes over each accepted run that it lists unchanged, if that run's file is gone.
- **A file can be moved by copying it and deleting the original.** Once the original has been gone for 0.2 s, the copy's waiting runs take over those that they list unchanged, and standard error says `run got in`.

### A run that recovered more than its length
It's accepted, but counts for no more than its length. So its `recovery_pct` is 100.0, and it can't make up for another run's loss. `hole_recovery_pct` and the summary's `recovery_pct` are the total of what the runs count for, over the length drilled. Two runs of 3000 mm that recovered 4000 and 2000 count for 5000, which is 83.3%.

If its sound pieces also add up to more than its length, they count for just that length in its RQD and its hole's, since RQD never exceeds recovery.

`recovered_mm` and `sound_mm` still show what was logged. The run is listed as an excess until it's excused, and excusing it doesn't make it count for more.

### The list of problems
| Kind | What it is |
|-|-|
| `file` | A file in DROP that's refused whole. |
| `row` | A bad row in the latest version of a file in DROP. |
| `overlap` | A waiting run. The `other_` columns give the shallowest accepted run that it overlaps now. |
| `gap` | The depths between two neighbouring runs of a hole. The file and line are the deeper run's, and the other run is the one above. |
| `excess` | An accepted run that recovered more than its length. |

Gaps and excesses are accepted, and aren't logged. If one is real, excuse it in the run's row, and it leaves the list. Put the length of the gap just above the run under `uncored_mm`, or the excess under `excess_mm`. Only the exact number of millimetres counts. Leave the cells blank in the other rows, but keep their commas.

### Limits
- Splitting one large file into thousands holds the watcher up. For 20,000 runs it has taken from 6 to 11 s, against 0.3 s with an empty OUT.
- A folder that's made inside one that's closed to the watcher stays unwatched until a restart, even once it can be entered.
- A file that's kept open for writing isn't read, and nothing says so.
- Ditto marks in two rows of a notes column hide the second row, since CSV reads everything from one `"` to the next as a single cell. That row is neither accepted nor refused. It shows as a gap only if the hole has runs above and below it.
- The log can have a refusal too many. A run may be logged as refused just before it gets in, if it lands while the watcher is already waiting on another overlap. So may a correction that's saved under a temporary `.csv` name and then renamed.
- The log can have a refusal too few. If a refused file leaves DROP and comes back while the watcher is off, it's listed again but isn't logged again.
- A reused name can't be told from a correction. So a new file replaces the runs of an old one with the same path, even one that was deleted long ago. Their figures are then only in the `run withdrawn` lines, so keep standard error, and give each file a name of its own.
- A backup can't be told from a tablet file, so it can bring back a run that a correction removed. Keep backups outside DROP, or under a name that's ignored, such as `day1.csv.bak` or anything in a folder named `.backup`.
- A gone file's runs that weren't taken over stay in the tables, and still refuse what overlaps them. That includes a run that was corrected as its file was renamed. Saving just the header under the old name clears them.
- The check on DROP and OUT waits while one file is being judged. That's under a second for 100,000 runs, but 6 s if they're all in one hole and listed from the bottom up.
- The list is made whole after each change. With 4,000 files of five runs, one more shows in it within 20 ms, or 85 ms if it has 40,000 rows. A longer list takes longer, though the tables are written first.

### Limits on which run wins
- A waiting typo can take a good run's place whenever that run is withdrawn for a moment. That can follow a slip in the good run's row, a sync that's cut short, or the daily rename of a file as a new one lands under its old name. The good run is then the one that's refused, and the list shows the overlap.
- A copy of an accepted run isn't a new run. If a file is copied and then corrected, and the two land together, the correction wins although the copy landed first. For the same reason, a typo in a new `today.csv` can displace a run of the old one, if that's renamed in the same moment.
- A file that's saved twice before the watcher reads it keeps its first turn. So a row from the second save can beat a run that landed between the two.
- A correction only makes room for a run that's still being held up, which is for 0.2 s from the first overlap in a round, or 5 s if the file in its way is being written. A run that lands as that time ends gets less of it. It's then refused and waits, and a later run may take its place.

## What's proved
The watcher works in rounds: it reads the files that have landed, judges their runs and writes the results. The proofs take for granted what it finds in DROP. Finding out that a file has changed or gone is only tested.

Runs and figures
- No millimetre of a hole is in two accepted runs.
- A run that's refused for an overlap changes no accepted run. But if it was an edit of an accepted run, the old version has still been replaced, and is gone.
- A valid run is only refused if it shares a millimetre with a run of the same hole that's accepted at that moment, and its refusal names such a run. Which of two overlapping runs comes first is only tested.
- A run's pieces are refused exactly when they add up to more than was recovered, and its sound length is the total of those of at least 100 mm.
- Recovery and RQD are right to the nearest tenth of a percent, for one run or for several together, with each run counted for no more than its length.
- No recovery that's worked out for a table or the summary is over 100.0, and no RQD is over the recovery beside it.
- One run's excess never makes up for another's loss. What a hole counts as recovered is short of the length drilled by just the total that its runs lost.

When a new version of a file is taken in
- Each row that isn't blank is accepted or refused. Splitting the file into rows, and reading a row's cells as a run and its excuses, are only tested.
- The file keeps no run that isn't in the new version, and loses none that still is. A file that's refused whole changes no run.
- No other file gains a run. Another file only loses one if it has gone, and the new file then has that run.
- The file takes over each run that it lists unchanged, if that run's file has gone.
- The file's waiting runs are then just its valid runs that aren't accepted. If its contents get it refused whole, it has none. That holds too when a start reads the file again.

When a round's new runs are judged again, because a file that landed with them has made room
- No run is refused for one that's behind it in the order. Working out that order, and which runs are new in the round, is only tested. So is noticing that a run was refused for a later one.
- Only a waiting run gets in. A run only loses its place if it's counted as new or as waiting, and it's then refused for an accepted run that it overlaps.
- No run that was refused in the round, and still waits, stays refused for a run that has been withdrawn. That this step happens in each round is only tested.

When waiting runs are let in, or take over from a file that has gone
- No accepted run is pushed out. A takeover keeps the same runs accepted, and only a file that has gone loses one.
- A run only gets in or takes over if it was waiting and its file hasn't changed.
- Each other run goes on waiting, unless its file has changed or gone.
- A run is only left waiting if it overlaps an accepted run, and can't take it over.
- That these two steps happen in each round is only tested. So are the waiting order, the 0.2 s, and that a gone file's runs stop waiting.

The list and the summary
- Each gap and each excess that isn't excused to the millimetre is listed once, and no other is.
- Each millimetre from a hole's first run to its last is in just one of these: an accepted run, a listed gap or an excused gap.
- Once waiting runs have been let in, each one that's left is listed, with the shallowest accepted run that it overlaps.
- Reading a file puts its bad rows in the list, or the reason that it's refused whole. It's only tested that they stay until the file changes or goes, that unreadable files are listed, and that no refusal is listed wrongly or twice.
- The summary covers just the holes with runs, once each and in order. Each hole's number of runs, first and last depths, length drilled, recovery and RQD are right. So is its count of problems, though which hole a problem names is only tested.
- After a round that changes a run or a refusal, both are made again from the same problems, and each is saved if it has changed.
- These rules are about what goes into the two files. Writing it out as rows, with none left out, is only tested, and so is the list's order.

What's written, unless the watcher stops first
- After each round, every hole whose runs changed has its table saved again, or removed if it has no runs, and no other table is removed. A start saves the table of every hole in the ledger.
- A table has one row for each run, in order. Each cell has the right number or file, and the `hole_` percentages are those of all the runs down to that row. The headings, the CSV quoting and the table's file name are only tested.
- The logs are written before the ledger is saved, and a round's tables after it. It's only tested that every refusal reaches both logs, that every run that gets in is reported, and what those lines say. If a file lands twice in one round, its earlier refusals may not be logged.
- Each run that's accepted when a round begins, and under no file or line when it ends, is reported as withdrawn, and no other is. That comes before any table is removed and before the ledger is saved. What the line says, and that it comes only once, are only tested.
- The ledger is saved with just the accepted runs, and a start that succeeds has just the runs that it read. It only starts afresh if ledger.json is missing. That the saved JSON reads back as the same runs is only tested.

## What's only tested
Besides the jobs named above, these are only tested: noticing files and waiting until they're whole, telling a new version from one that was already judged, the order in which files and new rows are judged, stopping once DROP or OUT is replaced, leaving alone the folder that replaces OUT, and recovery from a crash, a power cut or a failing disk.

- src/model.tests is a slow, plain version of the rules. Generated sequences of saves, copies, renames with and without edits, changed excuses, deletions and restarts are compared with it after each step, both in memory and by the tables, the log, the withdrawn runs, the list and the summary that the whole program writes on a simulated machine.
- After bursts of such steps, each overlap in the log has to name a run that's in the tables, and each row has to be in one or the other. Each valid run has to be in its table or overlap one that is, and a file that wasn't touched has to keep its runs. The list and the summary have to be those that the model makes of the files and the ledger.
- Generated files that land together, while the watcher is off, paused or held up, have to have the model's winners. Others land in old folders and new while it's paused, and have to be judged in that order.
- DROP and OUT are each moved, removed, and swapped by a parent or a link, while the watcher is idle, about to read, or waiting for a sync or for its log.
- Crashes, power cuts and disk errors are tried on that machine too, during a replacement, during a rename, as a file lands, as a waiting run gets in or takes over, as a run is withdrawn, and as the list is saved.
- The scripts in test/ run the built program on real files, up to 100,000 runs in 20,000 files, and restart it on those.

## What's checked as it runs
A saved ledger is checked at each start, and the watcher stops if its runs overlap or have more sound core than was recovered. The proofs don't rule out a panic, such as from running out of memory, which also stops the watcher.
