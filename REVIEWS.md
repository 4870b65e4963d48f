# Reviews

## 2027-01-07, at ebc2c41
Three bugs, all seen in the built program. Files have the usual header, and steps are half a second apart or more unless it says otherwise.

### Bugs, worst first
**1. Once DROP's path leads to another folder, files land unseen, with no warning.**
- Input: start `core-intake camp/drop out`, and land rig1/a.csv with `A,0,10,5,`. Start a new season with `mv camp camp2026; mkdir -p camp/drop/rig1`. Land camp/drop/rig1/b.csv with `B,0,10,5,`.
- Right answer: B gets its table (NOTES.md, rule 7). Or the watcher exits with 1 and says why, as it does when DROP itself is moved and made again.
- What it did: 70 s later it was still running, with no table for B and nothing in the summary, the list or either log. A restart took b.csv in. Until then no depth is checked, and it looks as if all is well.
- The same happens if DROP is a link that's repointed, as by `ln -sfn season2 drop`.

**2. When a correction lands just after a good run, a later typo is accepted and the good run is refused.**
- Input: y.csv lands with `H,0,1000,900,`, which names the wrong hole. Stop the watcher. Save x.csv with `H,0,3000,2900,` and then the typo `H,2900,6000,2900,`. Save y.csv as `J,0,1000,900,`, and start the watcher. It's the same with the watcher running and the two saves 50 ms apart.
- Right answer: H has 0–3000, and line 3 is refused. NOTES.md says that a run isn't refused for one that's withdrawn by a file that lands together with it, and that a file's new rows are judged from the first line down. The program does give this answer if y.csv is saved first.
- What it did: H's table has just 2900–6000, and the log and the list blame line 2 for overlapping line 3.
- It happens between files too. y.csv has `H,0,3000,900,`. While the watcher is off, save x.csv with `H,0,3000,2900,`, then y.csv as `J,0,3000,900,`, then z.csv with `H,2000,6000,2900,`. x.csv landed first, and should be accepted. It's refused for overlapping z.csv.

**3. Splitting one large file into small ones holds up the watcher for minutes.**
- Input: season.csv lands with 500 holes of 200 runs, each like `DDH-0007,3000,6000,2850,900 99 600`. Stop the watcher, and delete that file. Save the same rows, in order, as 20,000 files of five, and start it. That's the size which README.md says is tested.
- Right answer: the new files take over the runs in a few seconds. With an empty OUT, those same files are taken in within 1.1 s.
- What it did: it took 426 s. With 20,000 runs in 4,000 files it took 10 s, against 0.2 s with an empty OUT. The machine had other work during these timings.
- It's slow while running too. After 40,000 runs were split into 8,000 files, a one-run file for another hole waited 46 s for its table.

### For the owner to decide
Each of these was tried. They follow from the rules as they stand, but could hurt.
- **Reusing a deleted file's name erases its runs, and nothing says so.** day1.csv with hole H is tidied away, and H stays. A new day1.csv with hole J then removes H's table, with only `file taken in` on standard error. The ledger may have been the last copy. Should withdrawn runs be logged?
- **A slip in a good run can hand its place to a typo that was already refused.** a.csv has `H,0,3000,2900,`, and b.csv waits with `H,300,6000,2900,`. a.csv is saved with `29oo`, and b.csv's run gets in. Once a.csv is mended, it's the one that's refused, though NOTES.md says that the run is gone "until the row is mended".
- **So can a sync that's cut short and closed.** The runs in the missing half are withdrawn, and a waiting typo keeps their place after the whole file lands. Meanwhile a last line that's cut from `1200 1200` to `1200 12` counts, and shows an RQD of 40.0 for 80.0.
- **An edit that's refused still removes the run that it replaced.** Retyping an accepted 3000–6000 as 300–6000 is refused, and the table loses 3000–6000. SPEC.md says both that a refused run changes nothing and that a file's runs are replaced.
- **Ditto marks in a notes column hide runs.** If two rows each have just `"` as their note, CSV reads all from the first mark to the second as one cell. The second row is then neither accepted nor refused, and if it's the hole's deepest, no gap shows it. An unquoted `6" casing` gets the whole file refused, with a clear reason.
- **A backup brings back a corrected typo.** After `cp a.csv "a copy.csv"`, mending 30000–33000 to 3000–6000 in a.csv leaves both in the table.
- **A run that's corrected as its file is renamed keeps its old figures.** The correction is refused for overlapping a file that's no longer there.
- **A typo in a new today.csv displaces a good run** of the old one, if that's renamed to day1.csv in the same moment.
- **Names that look alike are separate holes,** so their overlaps aren't caught: `DDH-1`, `DDH-01` and `DDH–1` with an en dash, or `X Y` with one space and with two.
- **Links can hide changes.** A linked rig folder that's made after the start gets no warning. A row that's added through a hard link from outside DROP isn't noticed as it lands.
- **OUT can be left out of step.** After an older ledger is restored, a table stays for a hole that the summary doesn't have. Tables that are deleted while the watcher runs don't come back with the next file, unless it touches their holes.

### What else was tried, with nothing found
- 1,200 random bursts of saves, edits, copies, renames, deletions and folder swaps, with the watcher running, paused, off or killed. After each, a separate program checked the tables, the summary, the list and the log against the files and worked out the percentages again. It didn't check which of two overlapping runs won.
- Numbers up to 2^63, an 80-byte hole name, holes named `..`, `a/b` and `=1`, a file name with a newline and bytes that aren't UTF-8, CR line ends, a repeated header and a repeated row.
- A pipe, a folder and a link named `*.csv`, OUT reached through a link into DROP, a ledger cut short, `nohup`, a rig folder replaced or hidden, a new folder made while the queue of changes overflowed, and one file rewritten 3,000 times.

Not tried: files that belong to another user, real power cuts and disk errors.

## 2027-01-07, second review, at 176abe8
Five more bugs, all seen in the built program. The code hasn't changed, so the three above are still open. Files and steps are as above. To try permissions, the watcher ran as root without the capabilities that override them or that let it ask about another user's open files.

### Bugs, worst first
**4. A later typo in a new folder is accepted, and an earlier good run is refused.**
- Input: pause the running watcher with SIGSTOP, to stand for a busy spell. Make the empty folder rig2/day2. Land rig1/good.csv with `H,0,3000,2900,`, and then rig2/day2/typo.csv with `H,2000,6000,2900,`. Send SIGCONT.
- Right answer: H has 0–3000, and typo.csv is refused. good.csv landed first and has the older time, so it wins by either of NOTES.md's rules on order. The program does give this answer if it was off, or if it had already seen the folder.
- What it did: H's table has just 2000–6000, and the log and the list blame good.csv.
- It needs no pause. With the watcher taking in a 100,000-run file and the two files 50 ms apart, the typo won in 10 tries of 10.

**5. Once OUT is moved aside, two watchers can share the new OUT, and accepted runs are lost.**
- Input: start `core-intake drop out`, and land rig1/a.csv with `A,0,10,5,`. Start a new season with `mv out out2026` and `core-intake drop2 out`, and forget to stop the first watcher. Land drop2/rig1/b.csv with `B,0,10,5,`, and delete it. Land drop/rig1/c.csv with `C,0,10,5,`. Stop both, start the second again, and land drop2/rig1/d.csv with `B,5,15,5,`.
- Right answer: B keeps 0–10, and d.csv is refused (NOTES.md, rule 6). The first watcher keeps to out2026, or one of them exits with 1, as NOTES.md says it does if another watcher is using OUT.
- What it did: both ran on with no warning. c.csv put last season's ledger and summary, with just A and C, over the new ones. After the restart B's 0–10 was gone, and the overlapping 5–15 was accepted.

**6. A folder that's made while its rig's folder is closed to the watcher stays unwatched after that's mended.**
- Input: with the watcher running, `chmod 0 drop/rig1`. Have a writer that may still enter it, such as a sync that runs as root, land rig1/day2/a.csv with `A,0,10,5,`. Then `chmod 755 drop/rig1`, and land rig1/day2/b.csv with `B,0,10,5,` and rig1/c.csv with `C,0,10,5,`.
- Right answer: all three get tables, since all are readable (NOTES.md, rule 7). The program does catch up after `chmod -R`, or if rig1 was already closed at the start.
- What it did: 70 s later only C had a table, and the list was empty. The only sign was one `can't read a folder` on standard error, from before the mending. A restart took the other two in.

**7. A good run is logged as refused although its way is cleared in time.** The tables end up right.
- Input: a.csv has `A,0,10,5,`, and c.csv has `C,0,10,5,`. Begin to rewrite a.csv and leave it open, and land b.csv with `A,5,15,5,`. After 4 s, begin to rewrite c.csv, and land d.csv with `C,5,15,5,`. After 1.5 s more, finish c.csv as `C,0,5,5,`.
- Right answer: d.csv isn't refused. NOTES.md allows 5 s for a file that's already being written. The program does give this answer without the overlap in hole A.
- What it did: it logged d.csv as refused after about a second, and then let it in.
- A correction that's saved under a temporary `.csv` name does it too. a.csv has `H,3000,6000,2900,` as its second run. Save it with 2800 as tmpx.csv, and rename that to a.csv 20 ms later. The correction is logged as refused for overlapping the run that it replaced.

**8. A refused file that comes back while the watcher is off isn't judged afresh.** This only costs a row in the log.
- Input: a.csv lands with `H,0,3000,2900,`, and b.csv with `H,2000,6000,2900,` is refused. Move b.csv out of DROP, stop the watcher, move it back, and start the watcher.
- Right answer: its refusal is logged again, as it is without the restart. NOTES.md says that a file that has gone and left no runs is judged afresh if it comes back.
- What it did: the run is in the list, but nothing new is logged.

### For the owner to decide
Each of these was tried.
- **The daily rename can swap a good run for a typo that was already refused.** today.csv has an accepted 3000–6000, and a refused 0–3300 on the line above. It's renamed to day1.csv just as a new today.csv with only a header lands. The typo is then accepted, and the good run refused. NOTES.md only warns of a typo in the new file.
- **A file that's kept open is never read, and nothing says so.** A run that was added by a program that keeps its file open had no table row, problem or warning after 65 s. Should such a file be listed?
- **A `chmod` keeps a file's place in the queue.** While the watcher is paused, a.csv gets a `chmod`, b.csv lands with a good run, and then a.csv is saved with a typo that overlaps it. The typo wins. Should a file go by its latest save?
- **Renaming a rig's folder can hand runs to a backup.** If it holds a.csv and an older, waiting copy.csv, the copy takes over the runs that they share, and a.csv is refused for them.
- **Anyone's close counts as the end of another user's file.** A `touch` during a stalled sync had the first half read. A waiting typo took the place of a run in the second half, and kept it.
- **A flood of writes to ignored files holds up a move by copying.** While three programs wrote `.jpg` files in DROP as fast as they could, the takeover waited all 8 s. One writer at up to 1,000 writes a second caused no delay.
- **Asking whether a file is open can make a writer's open fail.** Of 5.8 million back-to-back opens with `O_NONBLOCK`, 0.5% failed with `EAGAIN`. That only matters for a sync tool that opens files so and doesn't retry.

### What else was tried, with nothing found
- File and folder names with colons, backslashes, leading spaces and trailing dots, a 255-byte name and a 3,800-byte path. Holes named `.`, `~`, `-`, `CON` and `ß`. Modification times from 1901 to 2446. All of these over a restart.
- Line numbers after a byte-order mark, blank lines and a cell of two lines. A formula in a bad row. A copy of OUT put in DROP.
- Unreadable folders at the start and arriving later, DROP itself made unreadable, a file deleted from a closed folder, and two folders exchanged in one step. Another user's file, written in place and renamed into place.
- A ledger that can't be saved for a limit on file size, and the restart after it. The log moved, emptied and cut short while in use. A reader of standard error that stalls during 20,000 refusals.
- 20,000 files moved in as one folder, renamed, and merged into one file, each step in under a second. One file of 20,000 holes took 5 s, and one hole of 100,000 runs listed from the bottom up took 6 s. 4,500 folders came and went with no leak of descriptors or watches, and memory stayed near 3 MB.

Not tried: real power cuts, a full disk, and running out of Linux's watches.
