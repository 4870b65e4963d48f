#!/bin/sh
# Tests the built program, $PROGRAM, at a large camp's size. It runs in an empty folder.
#
# First a season lands at once: 500 holes of 200 runs, in 20,000 files. The watcher is paused
# meanwhile, so that Linux's queue of changes overflows. A quarter of those files are then renamed,
# restored from a backup, and moved by copying.
#
# The tests of order come next, since they need a watcher with that much to do. In each, a good run
# has to beat a typo that lands after it. Last, a file of 100,000 runs is cleared.
set -eu

# wait_for TEST...: waits up to two minutes for the test to pass.
wait_for() {
  for _ in $(seq 1200); do
    if "$@"; then return; fi
    sleep 0.1
  done
  echo "still not true: $*"
  tail log
  exit 1
}

# This doesn't wait until it's watching, since one test has to pause it at that very moment.
start() {
  : > log
  "$PROGRAM" drop out 2>> log &
  watcher=$!
}

stop() {
  kill -TERM $watcher
  wait $watcher || test $? = 143
}

has_taken_in() { test "$(grep -c 'file taken in' log)" = "$1"; }
has_got_in() { test "$(grep -c 'run got in' log)" = "$1"; }
has_no_run_from() { ! grep -q ",$1/" out/holes/*.csv; }
lists() { test "$(sed 1d out/problems.csv | wc -l)" = "$1"; }

# summarizes COUNT PROBLEMS: whether so many holes are whole, and have that many problems each.
summarizes() { test "$(grep -c ",200,0,600000,600000,95.0,70.0,$2$" out/summary.csv)" = "$1"; }

# lands FILE ROW
lands() {
  sleep 0.05
  printf 'hole,from_mm,to_mm,recovered_mm,pieces_mm\n%s\n' "$2" > "drop/$1"
}

mkdir -p drop/rig0 drop/rig1 drop/rig2 drop/rig3
start
trap 'kill -KILL $watcher' EXIT
wait_for grep -qs watching log

kill -STOP $watcher
awk 'BEGIN {
  for (hole = 0; hole < 500; hole++) for (shift = 0; shift < 40; shift++) {
    file = "drop/rig" hole % 4 "/" hole "-" shift ".csv"
    print "hole,from_mm,to_mm,recovered_mm,pieces_mm" > file
    for (run = shift * 5; run < shift * 5 + 5; run++) {
      print "H" hole "," run * 3000 "," (run + 1) * 3000 ",2850,900 99 600 100 500 80" > file
    }
    close(file)
  }
}'
kill -CONT $watcher
wait_for has_taken_in 20000

test "$(cat out/holes/*.csv | grep -c ',2850,2100,95.0,70.0,95.0,70.0,')" = 100000
test ! -e out/refusals.csv
wait_for summarizes 500 0
lists 0

# One more file still lands, and is checked against all that.
printf 'hole,from_mm,to_mm,recovered_mm,pieces_mm\nH7,599999,603000,0,\n' > drop/rig0/late.csv
wait_for has_taken_in 20001
grep -q ',H7,599999,603000,.*,597000,600000,rig3/7-39.csv,6$' out/refusals.csv

# A restart reads all that back, and finds a rig's 5,000 files under a new name, though a link has
# been left at the old one.
stop
cat out/holes/*.csv | sed 's,rig3/,north/,' > tables.expected
cp out/refusals.csv refusals.expected
rm -r out/holes
mv drop/rig3 drop/north
ln -s north drop/rig3
start
wait_for has_taken_in 5000
cat out/holes/*.csv | cmp - tables.expected
cmp out/refusals.csv refusals.expected

# A backup of those 5,000 files waits over a restart, and gets in when the originals are cleared.
rm drop/rig0/late.csv  # It has waited longer, so it would get in first.
cp -r drop/north backup
mv backup drop
wait_for has_taken_in 10000
wait_for summarizes 125 200
lists 25000
stop
cp out/refusals.csv refusals.expected
for file in drop/north/*.csv; do echo hole,from_mm,to_mm,recovered_mm,pieces_mm > "$file"; done
start
wait_for has_taken_in 5000
has_got_in 25000
cat out/holes/*.csv | sed 's,backup/,north/,' | cmp - tables.expected
cmp out/refusals.csv refusals.expected

# They're moved once more, by copying them and then deleting the originals.
cp -r drop/backup moved
mv moved drop
wait_for lists 25000
cp out/refusals.csv refusals.expected
rm -r drop/backup
wait_for has_got_in 50000
wait_for summarizes 500 0
wait_for has_no_run_from backup
lists 0
cat out/holes/*.csv | sed 's,moved/,north/,' | cmp - tables.expected
cmp out/refusals.csv refusals.expected

# A good run beats a later typo in a new folder, even if the queue of changes is long or overflows.
for others in 0 3000 20000; do
  kill -STOP $watcher
  mkdir drop/new$others
  seq -f "drop/rig0/$others-%g.jpg" $others | xargs -r touch
  lands rig0/good$others.csv N$others,0,3000,0,
  lands new$others/typo.csv N$others,2000,6000,0,
  kill -CONT $watcher
  wait_for grep -q ",N$others," out/refusals.csv
  grep -q ",new$others/typo.csv,2,N$others," out/refusals.csv
done

# It also beats one that's saved over an old file, which a start has listed but not yet read.
lands rig0/last.csv L,0,10,0,
stop
start
until grep -q watching log; do kill -0 $watcher; done
kill -STOP $watcher
lands rig0/good.csv S,0,3000,0,
lands rig0/last.csv S,2000,6000,0,
kill -CONT $watcher
wait_for grep -q ,S, out/refusals.csv
grep -q ,rig0/last.csv,2,S, out/refusals.csv

# And one whose sync had begun, and ends while a large file is being taken in.
kill -STOP $watcher
awk 'BEGIN {
  print "hole,from_mm,to_mm,recovered_mm,pieces_mm"
  for (run = 0; run < 100000; run++) print "BIG," run * 10 "," run * 10 + 10 ",5,"
}' > drop/rig0/big.csv
exec 3> drop/rig0/slow.csv
kill -CONT $watcher
sleep 0.1
lands rig0/quick.csv T,0,3000,0,
printf 'hole,from_mm,to_mm,recovered_mm,pieces_mm\nT,2000,6000,0,\n' >&3
exec 3>&-
wait_for grep -q ,T, out/refusals.csv
grep -q ,rig0/slow.csv,2,T, out/refusals.csv

# Clearing the large file reports each of its runs.
wait_for test -e out/holes/BIG.csv
echo hole,from_mm,to_mm,recovered_mm,pieces_mm > drop/rig0/big.csv
wait_for test ! -e out/holes/BIG.csv
test "$(grep -c 'run withdrawn file="rig0/big.csv"' log)" = 100000
