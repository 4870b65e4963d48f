# Reviews

## 2027-01-07, at ebc2c41
Three bugs, all seen in the built program. Files have the usual header, and steps are half a second apart or more unless it says otherwise.

### Bugs, worst first
**1. Once DROP's path leads to another folder, files land unseen, with no warning.**
- Input: start `core-intake camp/drop out`, and land rig1/a.csv with `A,0,10,5,`. Start a new season with `mv camp camp2026; mkdir -p camp/drop/rig1`. Land camp/drop/rig1/b.csv with `B,0,10,5,`.
- Right answer: B gets its table (NOTES.md, rule 7). Or the watcher exits with 1 and says why, as it does when DROP itself is moved and made again.
- What it did: 70 s later it was still running, with no table for B and nothing in the summary, the list or either log. A restart took b.csv in. Until then no depth is checked, and it looks as if all is well.
- The same happens if DROP is a link that's repointed, as by `ln -sfn season2 drop`.

**2. When a correction lands just after a good run, a later typo is accepted and the good run is refused.**
- Input: y.csv lands with `H,0,1000,900,`, which names the wrong hole. Stop the watcher. Save x.csv with `H,0,3000,2900,` and then the typo `H,2900,6000,2900,`. Save y.csv as `J,0,1000,900,`, and start the watcher. It's the same with the watcher running and the two saves 50 ms apart.
- Right answer: H has 0–3000, and line 3 is refused. NOTES.md says that a run isn't refused for one that's withdrawn by a file that lands together with it, and that a file's new rows are judged from the first line down. The program does give this answer if y.csv is saved first.
- What it did: H's table has just 2900–6000, and the log and the list blame line 2 for overlapping line 3.
- It happens between files too. y.csv has `H,0,3000,900,`. While the watcher is off, save x.csv with `H,0,3000,2900,`, then y.csv as `J,0,3000,900,`, then z.csv with `H,2000,6000,2900,`. x.csv landed first, and should be accepted. It's refused for overlapping z.csv.

**3. Splitting one large file into small ones holds up the watcher for minutes.**
- Input: season.csv lands with 500 holes of 200 runs, each like `DDH-0007,3000,6000,2850,900 99 600`. Stop the watcher, and delete that file. Save the same rows, in order, as 20,000 files of five, and start it. That's the size which README.md says is tested.
- Right answer: the new files take over the runs in a few seconds. With an empty OUT, those same files are taken in within 1.1 s.
- What it did: it took 426 s. With 20,000 runs in 4,000 files it took 10 s, against 0.2 s with an empty OUT. The machine had other work during these timings.
- It's slow while running too. After 40,000 runs were split into 8,000 files, a one-run file for another hole waited 46 s for its table.

### For the owner to decide
Each of these was tried. They follow from the rules as they stand, but could hurt.
- **Reusing a deleted file's name erases its runs, and nothing says so.** day1.csv with hole H is tidied away, and H stays. A new day1.csv with hole J then removes H's table, with only `file taken in` on standard error. The ledger may have been the last copy. Should withdrawn runs be logged?
- **A slip in a good run can hand its place to a typo that was already refused.** a.csv has `H,0,3000,2900,`, and b.csv waits with `H,300,6000,2900,`. a.csv is saved with `29oo`, and b.csv's run gets in. Once a.csv is mended, it's the one that's refused, though NOTES.md says that the run is gone "until the row is mended".
- **So can a sync that's cut short and closed.** The runs in the missing half are withdrawn, and a waiting typo keeps their place after the whole file lands. Meanwhile a last line that's cut from `1200 1200` to `1200 12` counts, and shows an RQD of 40.0 for 80.0.
- **An edit that's refused still removes the run that it replaced.** Retyping an accepted 3000–6000 as 300–6000 is refused, and the table loses 3000–6000. SPEC.md says both that a refused run changes nothing and that a file's runs are replaced.
- **Ditto marks in a notes column hide runs.** If two rows each have just `"` as their note, CSV reads all from the first mark to the second as one cell. The second row is then neither accepted nor refused, and if it's the hole's deepest, no gap shows it. An unquoted `6" casing` gets the whole file refused, with a clear reason.
- **A backup brings back a corrected typo.** After `cp a.csv "a copy.csv"`, mending 30000–33000 to 3000–6000 in a.csv leaves both in the table.
- **A run that's corrected as its file is renamed keeps its old figures.** The correction is refused for overlapping a file that's no longer there.
- **A typo in a new today.csv displaces a good run** of the old one, if that's renamed to day1.csv in the same moment.
- **Names that look alike are separate holes,** so their overlaps aren't caught: `DDH-1`, `DDH-01` and `DDH–1` with an en dash, or `X Y` with one space and with two.
- **Links can hide changes.** A linked rig folder that's made after the start gets no warning. A row that's added through a hard link from outside DROP isn't noticed as it lands.
- **OUT can be left out of step.** After an older ledger is restored, a table stays for a hole that the summary doesn't have. Tables that are deleted while the watcher runs don't come back with the next file, unless it touches their holes.

### What else was tried, with nothing found
- 1,200 random bursts of saves, edits, copies, renames, deletions and folder swaps, with the watcher running, paused, off or killed. After each, a separate program checked the tables, the summary, the list and the log against the files and worked out the percentages again. It didn't check which of two overlapping runs won.
- Numbers up to 2^63, an 80-byte hole name, holes named `..`, `a/b` and `=1`, a file name with a newline and bytes that aren't UTF-8, CR line ends, a repeated header and a repeated row.
- A pipe, a folder and a link named `*.csv`, OUT reached through a link into DROP, a ledger cut short, `nohup`, a rig folder replaced or hidden, a new folder made while the queue of changes overflowed, and one file rewritten 3,000 times.

Not tried: files that belong to another user, real power cuts and disk errors.
