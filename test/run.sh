#!/bin/sh
# Runs the built program, $PROGRAM, on a file and on a pipe.
set -eu

printf 'parcel,time,place,event\na,2027-01-04T08:00:00Z,York,seen\n' > scans.csv
"$PROGRAM" scans.csv > from_file
cat scans.csv | "$PROGRAM" - > from_pipe
grep -q '^1 parcel, 1 scan' from_file
diff from_file from_pipe

code=0
printf '\377' | "$PROGRAM" - 2> err || code=$?
test "$code" = 1
grep -q "aren't UTF-8" err

# A report that can't be written mustn't pass for one that was.
code=0
"$PROGRAM" scans.csv > /dev/full 2> err || code=$?
test "$code" = 3
grep -q 'output was lost' err
