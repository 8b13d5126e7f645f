#!/bin/sh
# Runs the built program, $PROGRAM, on the examples and on bad input. It starts in an empty folder.
set -eu
examples=$(dirname "$0")/../examples

"$PROGRAM" "$examples/pair.txt" > out
diff - out <<'END'
    330  loop [photo album] from 2 sites disappears at oslo: shipped 5,000 of 5,200 bytes
    330  all quiet

loops      1
reclaimed  5,200 bytes in 2 records
shipped    5,000 bytes in 1 move
overhead   364 bytes in 28 messages
reads      0 served, 0 of them forwarded
live       0 records
END

"$PROGRAM" "$examples/archive.txt" "$examples/script.txt" > out
diff - out <<'END'
    580  loop [census index manifest] from 3 sites disappears at oslo: shipped 5,000 of 7,000 bytes
   1460  loop [deed map] from 2 sites disappears at bergen: shipped 500 of 70,500 bytes
   1460  all quiet

loops      2
reclaimed  977,500 bytes in 6 records
shipped    5,500 bytes in 3 moves
overhead   1,173 bytes in 90 messages
reads      1 served, 0 of them forwarded
live       2 records
END

"$PROGRAM" "$examples/moving.txt" --horizon 0 --trace > out
head -n 6 out > events
diff - events <<'END'
     45  tromso serves the read bergen -> photo, after 1 crossing
     50  tromso ships photo to oslo
     57  oslo serves the read bergen -> photo, after 2 crossings
     70  tromso drops its forwarding note for photo
     85  oslo serves the read bergen -> photo, after 1 crossing
     85  all quiet
END

code=0
echo 'at 2000 read census index' |
  "$PROGRAM" "$examples/archive.txt" "$examples/script.txt" - > out 2> err || code=$?
test "$code" = 1
test "$(cat err)" = 'herd: -:1: census was garbage, and is gone by time 2000'

code=0
"$PROGRAM" missing 2> err || code=$?
test "$code" = 2
grep -q 'no such file or folder' err
