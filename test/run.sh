#!/bin/sh
# Tests the built program, $PROGRAM, with real files. It runs in an empty folder.
set -eu

mkdir -p drop/rig1
printf 'hole,from_mm,to_mm,recovered_mm,pieces_mm\nA,0,3000,2900,1200 1200 80\n' > drop/rig1/a.csv
"$PROGRAM" drop out
grep -qx '0,3000,2900,2400,96.7,80.0,96.7,80.0,rig1/a.csv,2' out/holes/A.csv
