#!/bin/sh
# Tests the built program, $PROGRAM, with real files and signals. It runs in an empty folder.
set -eu

header=hole,from_mm,to_mm,recovered_mm,pieces_mm

# wait_for TEST...: waits up to twenty seconds for the test to pass.
wait_for() {
  for _ in $(seq 400); do
    if "$@"; then return; fi
    sleep 0.05
  done
  echo "still not true: $*"
  cat log
  exit 1
}

# rows ROW...: prints a tablet file.
rows() { printf '%s\n' "$header" "$@"; }

# has_depths HOLE DEPTHS: whether the hole's table has just these runs, such as "0,10 10,20".
has_depths() {
  test -e "out/holes/$1.csv" && test "$(sed 1d "out/holes/$1.csv" | cut -d, -f1,2 | paste -sd' ')" = "$2"
}

# lists_for HOLE KINDS: whether the list has just these kinds of problem in the hole, in order.
lists_for() {
  test "$(awk -F, -v hole="$1" '$4 == hole { print $1 }' out/problems.csv | paste -sd' ')" = "$2"
}

start() {
  : > log
  "$PROGRAM" drop out 2>> log &
  watcher=$!
  wait_for grep -q watching log
}

# expect_exit CODE
expect_exit() {
  code=0
  wait $watcher || code=$?
  test $code = "$1"
}

mkdir -p drop/rig1 drop/rig2
trap 'kill -KILL $watcher 2> /dev/null || true' EXIT
start

test -s out/problems.csv
test -s out/summary.csv

# A file is written in place, and then replaced by a rename.
rows 'A,0,3000,2900,1200 1200 80' > drop/rig1/a.csv
wait_for grep -qsx '0,3000,2900,2400,96.7,80.0,96.7,80.0,rig1/a.csv,2' out/holes/A.csv
rows A,0,3000,0, A,3000,6000,0, > drop/rig1/.a.csv.tmp
mv drop/rig1/.a.csv.tmp drop/rig1/a.csv
wait_for has_depths A '0,3000 3000,6000'

# A new rig's file overlaps it.
mkdir drop/rig3
rows A,5999,9000,0, A,6000,9000,0, > drop/rig3/b.csv
wait_for has_depths A '0,3000 3000,6000 6000,9000'
grep -q ',rig3/b.csv,2,A,5999,9000,.*,3000,6000,rig1/a.csv,3$' out/refusals.csv

# A replacement stalls halfway. The old runs stay until it's closed, and other files go past it.
exec 3> drop/rig1/a.csv
rows A,0,3000,0, >&3
touch drop/rig1/a.csv
rows C,0,10,0, > drop/rig2/meanwhile.csv
wait_for has_depths C 0,10
has_depths A '0,3000 3000,6000 6000,9000'
echo A,3000,5000,0, >&3
exec 3>&-
wait_for has_depths A '0,3000 3000,5000 6000,9000'

# Touching a file has its refused run judged and logged again. It now clears the run above, but it
# can't displace the one below it in its own file.
touch drop/rig3/b.csv
wait_for grep -q ',rig3/b.csv,2,A,5999,9000,.*,6000,9000,rig3/b.csv,3$' out/refusals.csv

# Some SFTP servers put a file in place by a hard link.
rows D,0,10,0, > drop/rig2/.upload
ln drop/rig2/.upload drop/rig2/linked.csv
rm drop/rig2/.upload
wait_for has_depths D 0,10

# A pipe isn't waited for, and a symbolic link isn't followed.
rows E,0,10,0, > outside.csv
ln -s ../../outside.csv link.csv
mkfifo pipe.csv
mv link.csv pipe.csv drop/rig2
wait_for grep -q rig2/link.csv out/refusals.csv
wait_for grep -q rig2/pipe.csv out/refusals.csv
test ! -e out/holes/E.csv
rm drop/rig2/link.csv drop/rig2/pipe.csv

# Renaming a rig's folder carries its runs along, and deleting a file leaves them.
mv drop/rig1 drop/north
wait_for grep -q '^3000,5000,.*,north/a.csv,3$' out/holes/A.csv
rm drop/rig3/b.csv
rows A,0,3000,0, A,3000,6000,0, > drop/north/a.csv
wait_for has_depths A '0,3000 3000,6000 6000,9000'
if grep north/ out/refusals.csv; then exit 1; fi

# Removing one rig's folder leaves its runs too, and the other rigs are still watched.
rmdir drop/rig3
rows F,0,10,0, > drop/rig2/f.csv
wait_for has_depths F 0,10
has_depths A '0,3000 3000,6000 6000,9000'

# A tablet puts the day's file aside, and starts a new one under the same name.
rows G,0,10,0, > drop/rig2/today.csv
wait_for has_depths G 0,10
kill -STOP $watcher
mv drop/rig2/today.csv drop/rig2/day1.csv
rows G,10,20,0, > drop/rig2/today.csv
kill -CONT $watcher
wait_for has_depths G '0,10 10,20'
if grep day1.csv out/refusals.csv; then exit 1; fi

# It copies the day's file instead, and the copy's run waits until the original is started afresh.
cp drop/rig2/today.csv drop/rig2/day2.csv
wait_for grep -q rig2/day2.csv out/refusals.csv
rows G,20,30,0, > drop/rig2/today.csv
wait_for has_depths G '0,10 10,20 20,30'
grep -q 'run got in file="rig2/day2.csv" line=2 hole="G" from_mm=10 to_mm=20' log

# It renames the day's file as it adds a run, and then corrects the first.
rm drop/rig2/today.csv
rows G,20,30,0, G,30,40,0, > drop/rig2/day3.csv
wait_for has_depths G '0,10 10,20 20,30 30,40'
rows G,20,25,0, G,30,40,0, > drop/rig2/day3.csv
wait_for has_depths G '0,10 10,20 20,25 30,40'
if grep day3.csv out/refusals.csv; then exit 1; fi

# A file's problems are listed. It's then moved by copying it and deleting the original.
rows J,0,10,11, J,20,30,0, J,5,5,0, > drop/rig2/first.csv
wait_for lists_for J 'excess gap row'
wait_for grep -qx J,2,0,30,20,50.0,0.0,3 out/summary.csv
mkdir drop/rig5
cp drop/rig2/first.csv drop/rig5/moved.csv
wait_for lists_for J 'excess gap row overlap overlap row'
rm drop/rig2/first.csv
wait_for grep -q '^gap,rig5/moved.csv,3,J,10,20,.*,0,10,rig5/moved.csv,2$' out/problems.csv
lists_for J 'excess gap row'

# Its bad row leaves the list when its folder is moved away, and the others stay.
mv drop/rig5 .
wait_for lists_for J 'excess gap'

# The longest name for a table, from a file whose own name isn't UTF-8.
rows "$(printf '/%.0s' $(seq 80)),0,10,0," > "drop/rig2/$(printf '\377').csv"
wait_for has_depths "$(printf '%%2F%.0s' $(seq 80))" 0,10

# A restart picks up what landed meanwhile, and nothing else.
kill -TERM $watcher
expect_exit 143
cp out/refusals.csv refusals.before
rows B,0,10,0, > drop/rig2/c.csv
ln -s rig2 drop/rig4
start
grep -q 'followed link="rig4"' log
wait_for has_depths B 0,10
cmp out/refusals.csv refusals.before

# It doesn't carry on once DROP is a link that has been pointed elsewhere.
kill -TERM $watcher
expect_exit 143
mv drop season1
mkdir season2
ln -s season1 drop
start
ln -sfn season2 drop
wait_for grep -q 'drop is no longer the folder' log
expect_exit 1
rm drop
mv season1 drop

# Nor does it once OUT is moved aside, and it leaves the new one alone.
start
mv out out2026
mkdir out
rows K,0,10,0, > drop/rig2/k.csv
wait_for grep -q 'core-intake: .*out' log
expect_exit 1
rmdir out
start

# It doesn't carry on once there's nothing to watch.
rm -r drop
wait_for grep -q 'no such file or folder' log
expect_exit 1
trap - EXIT
