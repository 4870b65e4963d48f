# Core run intake watcher

This is a Linux program for the site geologist at a drilling camp. Geologists log each run of core on tablets, which sync their files into a drop folder for each rig. The watcher reads each file as it lands, and keeps a table for each hole with its recovery and rock quality (RQD). It refuses a run whose depths overlap one that's already accepted for the same hole, so a mistyped depth is caught while the box is still on the bench.

## Trying it
The command is `core-intake DROP OUT`. It watches the rigs' folders in DROP, writes its results to OUT, and runs until you stop it. These lines, run from the top of this project, build it and give it a file with three runs.

```sh
stet build -o tmp/core-intake
mkdir -p tmp/drop/rig1
tmp/core-intake tmp/drop tmp/results 2> tmp/watcher.log &
cat > tmp/drop/rig1/day1.csv <<END
hole,from_mm,to_mm,recovered_mm,pieces_mm
DDH-01,0,3000,2900,1200 1200 80
DDH-01,3000,4000,500,100 99
DDH-01,3900,7000,3000,1500 1500
END
sleep 1
kill $!
cat tmp/results/holes/DDH-01.csv tmp/results/problems.csv
```

The last line prints the hole's table, which has the first two runs. It then prints the list of problems, which has the third, because that overlaps the second.

```text
from_mm,to_mm,recovered_mm,sound_mm,recovery_pct,rqd_pct,hole_recovery_pct,hole_rqd_pct,file,line
0,3000,2900,2400,96.7,80.0,96.7,80.0,rig1/day1.csv,2
3000,4000,500,100,50.0,10.0,85.0,62.5,rig1/day1.csv,3
kind,file,line,hole,from_mm,to_mm,reason,other_from_mm,other_to_mm,other_file,other_line
overlap,rig1/day1.csv,4,DDH-01,3900,7000,it overlaps an accepted run,3000,4000,rig1/day1.csv,3
```

## What it reads and writes
A tablet file is UTF-8 CSV, named `*.csv`, with the five columns above. Lengths and depths are whole millimetres, and pieces are separated by spaces or semicolons. A file may also have `uncored_mm` and `excess_mm`, which excuse a real gap or excess.

| In OUT | What it has |
|-|-|
| `holes/HOLE.csv` | The hole's runs by depth. `sound_mm` is the total of the pieces of at least 100 mm. Recovery and RQD are percentages of the run's length, and the `hole_` columns cover all the runs down to that row. |
| `refusals.csv` | Each refusal, with its file, line, hole, depths and reason, and the run that it overlaps. These go to standard error too. |
| `problems.csv` | What needs fixing now, by file and line. A row leaves when its problem ends. |
| `summary.csv` | A row for each hole: how many runs it has, its first and last depths, the length drilled, its recovery and RQD, and how many rows of `problems.csv` name it. |
| `ledger.json` | The record of what has been accepted. Back it up, and don't edit it. If you restore it, move `holes/` aside, or old tables may be left there. The runs that a restore drops aren't reported. |

## Correcting and moving runs
- **To correct a run,** replace its file. The file's new runs take the place of its old ones.
- **A run that's refused only for an overlap waits,** for as long as its file is in DROP and lists it. It gets in by itself once no accepted run overlaps it, and standard error then says `run got in`. Its refusal stays in the log.
- **To withdraw a file's runs,** replace it with just the header. Deleting it leaves them in the tables.
- **When a run leaves the tables,** standard error says `run withdrawn`, with the file, line, hole, depths and lengths that it had. That includes the old version of an edited run, even if the edit is refused, but not a run that has only moved to another file or line. It isn't a refusal, so the log and the list don't show it.
- **A file can be renamed,** even with edits. When a file lands, it takes over each accepted run that it lists unchanged, if that run's file is gone.
- **A file can be moved by copying it and deleting the original.** Once the original has been gone for 0.2 s, the copy's waiting runs take over those that they list unchanged, and standard error says `run got in`.

## The list of problems
Each row of `problems.csv` is of one of these kinds.

| Kind | What it is |
|-|-|
| `file` | A file in DROP that's refused whole. |
| `row` | A bad row in the latest version of a file in DROP. |
| `overlap` | A waiting run. The `other_` columns give the shallowest accepted run that it overlaps now. |
| `gap` | The depths between two neighbouring runs of a hole. The file and line are the deeper run's, and the other run is the one above. |
| `excess` | An accepted run that recovered more than its length. |

Gaps and excesses are accepted, and aren't logged. If one is real, excuse it in the run's row, and it leaves the list. Put the length of the gap just above the run under `uncored_mm`, or the excess under `excess_mm`. Only the exact number of millimetres counts. Leave the cells blank in the other rows, but keep their commas.

### A run that recovered more than its length
Such a run is accepted, but counts for no more than its length. So its `recovery_pct` is 100.0, and it can't make up for another run's loss. `hole_recovery_pct` and the summary's `recovery_pct` are the total of what the runs count for, over the length drilled. Two runs of 3000 mm that recovered 4000 and 2000 count for 5000, which is 83.3%.

If its sound pieces also add up to more than its length, they count for just that length in its RQD and its hole's, since RQD never exceeds recovery.

`recovered_mm` and `sound_mm` still show what was logged. The run is listed as an excess until it's excused, and excusing it doesn't make it count for more.

## Running it at a camp
Build the copy that you'll use with `stet release -o out/core-intake`, which also checks the proofs and runs the tests. DROP has to be on a local disk.

Run the watcher as the user that owns the tablet files. Otherwise Linux won't say which are still being written, and one that's half written at a start is read as it stands.

If DROP's or OUT's path stops leading to the folder that the watcher started with, as when a new season is begun, it says so and exits with 1 within 5 seconds. Start it again on the new folders.

## Limits
- Splitting one large file into thousands holds the watcher up. For 20,000 runs it has taken from 6 to 11 s, against 0.3 s with an empty OUT.
- A folder that's made inside one that's closed to the watcher stays unwatched until a restart, even once it can be entered.
- A file that's kept open for writing isn't read, and nothing says so.
- Ditto marks in two rows of a notes column hide the second row, since CSV reads everything from one `"` to the next as a single cell. That row is neither accepted nor refused. It shows as a gap only if the hole has runs above and below it.
- The log can have a refusal too many. A run may be logged as refused just before it gets in, if it lands while the watcher is already waiting on another overlap. So may a correction that's saved under a temporary `.csv` name and then renamed.
- The log can have a refusal too few. If a file whose runs were all refused leaves DROP and comes back while the watcher is off, it's listed again but isn't logged again.
- A reused name can't be told from a correction. So a new file replaces the runs of an old one with the same path, even one that was deleted long ago. Their figures are then only in the `run withdrawn` lines, so keep standard error, and give each file a name of its own.
- A backup can't be told from a tablet file, so it can bring back a run that a correction removed. Keep backups outside DROP, or under a name that's ignored, such as `day1.csv.bak` or anything in a folder named `.backup`.
- A gone file's runs that weren't taken over stay in the tables, and still refuse what overlaps them. That includes a run that was corrected as its file was renamed. Saving just the header under the old name clears them.
- The check on DROP and OUT waits while one file is being judged. That's under a second for 100,000 runs, but 6 s if they're all in one hole and listed from the bottom up.
- The list is made whole after each change. With 4,000 files of five runs, one more shows in it within 20 ms, or 85 ms if it has 40,000 rows. A longer list takes longer, though the tables are written first.

### Limits on which run wins
Of two new runs that overlap, the one that landed first is accepted, or the one that's higher in the same file. These are the exceptions.

- A waiting typo can take a good run's place whenever that run is withdrawn for a moment. That can follow a slip in the good run's row, a sync that's cut short, or the daily rename of a file as a new one lands under its old name. The good run is then the one that's refused, and the list shows the overlap.
- A copy of an accepted run isn't a new run. If a file is copied and then corrected, and the two land together, the correction wins although the copy landed first. For the same reason, a typo in a new `today.csv` can displace a run of the old one, if that's renamed in the same moment.
- A file that's saved twice before the watcher reads it keeps its first turn. So a row from the second save can beat a run that landed between the two.
- A correction only makes room for a run that's still being held up. The watcher waits for 0.2 s from the first overlap among the files that land together, or for 5 s if the file in its way is being written. A run that lands as that time ends gets less of it. It's then refused and waits, and a later run may take its place.

## What's proved, and what's only tested
A promise that's proved holds for every input, and one that's tested has held in the cases that were tried. The proofs begin once a file has been read, so they take for granted what the watcher finds in DROP. Those about the files in OUT hold unless the watcher is stopped first.

### Promises that are proved
- **No depth is counted twice.** No millimetre of a hole is in two accepted runs.
- **A good run isn't turned away.** A valid run is only refused if it shares a millimetre with a run of the same hole that's accepted at that moment, and its refusal names such a run.
- **A refused run changes no accepted run.** But if it was an edit of an accepted run, the old version has still been replaced, and is gone.
- **No row is skipped.** Each row that isn't blank is accepted or refused. Splitting a file into rows, and reading a row's cells, are only tested.
- **The figures are right.** A run's pieces are refused exactly when they add up to more than was recovered, and only those of at least 100 mm count as sound. Recovery and RQD are right to the nearest tenth of a percent, for each run and for its hole.
- **An excess hides no loss.** No recovery is over 100.0, and no RQD is over the recovery beside it. A hole is short of the length drilled by just the total that its runs lost.
- **Replacing a file replaces just its own runs.** It keeps no run that the new version has dropped, and loses none that the new version still lists. A file that's refused whole changes no run.
- **Renaming a file loses no run.** A file that lands takes over each run that it lists unchanged, if that run's file has gone. It takes none from a file that's still there.
- **A waiting run gets in when it can, and pushes nothing out.** Once the waiting runs have been tried, one is only left waiting if it overlaps an accepted run that it can't take over. It only gets in if its file hasn't changed. It's only tested that they're tried after each change, in the right order, and that a gone file's runs stop waiting.
- **Every depth is accounted for.** Each millimetre from a hole's first run to its last is in just one accepted run, listed gap or excused gap. Each gap and excess that isn't excused to the millimetre is listed once, and no other is.
- **What's refused is listed.** That covers a file's bad rows or the reason that it's refused whole, as it's read, and each waiting run, with the shallowest run in its way. It's only tested that these stay until they're mended, that unreadable files are listed, and that none is listed wrongly or twice.
- **The tables and the summary show the accepted runs.** A hole's table is saved again whenever its runs change, with the right numbers and file for each run, in order. It's only removed if it has no runs. The summary has each hole that has runs, once, with the right figures and the count of its problems in the list. The headings, the quoting, the tables' file names, which hole a problem names, and writing out the list's and the summary's rows are only tested.
- **No run leaves the tables without a word.** Each one that leaves is reported as withdrawn, and no other is. The report comes before its table changes and before the ledger is saved. What it says, and that it comes only once, are only tested.
- **The ledger has just the accepted runs.** It's saved after the logs and before the tables. A start has just the runs that it reads there, and only starts afresh if `ledger.json` is missing. That the saved text reads back as the same runs is only tested.

### Promises that are only tested
- The watcher notices each file that lands, changes or goes, waits until it's whole, and tells a new version from one that it has judged.
- Of two overlapping runs, the one that landed first wins. A part of this is proved: when files that landed together are judged again, no run is refused for one that's behind it in their order, and no run that's counted as older loses its place. Working out that order, and noticing that it's needed, are only tested.
- Every refusal reaches both logs, and every run that gets in is reported. If a file lands twice while the watcher is holding up an overlap, its earlier refusals may not be logged.
- A crash, a power cut or a failing disk loses no accepted run.
- The watcher stops once DROP or OUT is replaced, and leaves alone the folder that replaces OUT.

A saved ledger is checked at each start, and the watcher stops if its runs overlap or have more sound core than was recovered. The proofs don't rule out a panic, such as from running out of memory, which also stops the watcher.

## Working on it
`stet prove --thorough` checks the proofs, and `stet test --thorough --scripts` runs the tests. NOTES.md has the rules that must always hold, and the finer ones that this page leaves out.

- src/watcher.stet is the loop that reads the files, and src/intake.stet decides what each one does. src/output.stet writes the results.
- src/main.tests and src/scenarios/ run the whole program on a simulated machine, with a file for each subject. That machine can crash, lose power and fail its disk.
- src/model.tests is a slow, plain version of the rules. Generated sequences of saves, copies, renames, deletions and restarts are compared with it, both one at a time and in bursts.
- The scripts in test/ run the built program on real files, up to 100,000 runs in 20,000 files.
