#!/bin/sh
# Runs long scripts of small changes through the built program, $PROGRAM. Each takes it a few
# seconds, but would take minutes if a change cost time in proportion to the archive.
set -eu
. "$(dirname "$0")/helpers.sh"

echo "a catalog loses its entries, one at a time"
awk 'BEGIN {
  n = 500000
  print "sites low high\nrecord catalog low 1\nlink low catalog"
  for (i = 0; i < n; i++) print "record r" i, "low 1\nlink catalog r" i
  for (i = 0; i < n; i++) print "at", 100 + i, "unlink catalog r" (i * 7919) % n
}' > scenario
play 30 1

# Every kind of change, at either end of a record's many links. With a horizon of 0 it's a suspect.
for link in "hub r%d" "r%d hub"; do
  awk -v link="$link" 'BEGIN {
    n = 400000
    print "sites low high\nrecord hub low 1\nlink high hub"
    for (i = 0; i < n; i++) {
      print "record r" i, "low 1\nlink high r" i
      printf "at %d link " link "\n", 100 + 10 * i, i
    }

    for (i = 0; i < n; i++) {
      printf "at %d read " link "\n", 100 + 10 * (n + i), (i * 7919) % n
      printf "at %d unlink " link "\n", 100 + 10 * (2 * n + i), (i * 7919) % n
    }
  }' > scenario
  for horizon in 16 0; do
    echo "many links like $link are made, read and removed, with a horizon of $horizon"
    play 30 400001 --horizon $horizon
  done
done

echo "each snapshot links to the last, and the users hold only the newest"
awk 'BEGIN {
  print "sites low high\nrecord r0 low 1\nlink low r0"
  for (i = 1; i < 200000; i++) {
    at = "at " 10 * i
    print at, "record r" i, "low 1\n" at, "link r" i, "r" i - 1
    print at, "link low r" i "\n" at, "unlink low r" i - 1
  }
}' > scenario
play 30 200000

echo "a million reads wait for one record to arrive"
awk 'BEGIN {
  print "sites low mid high\nrecord x low 1\nrecord y mid 1\nlink x y\nlink y x"
  for (i = 0; i < 1000000; i++) print "at 321 read x y"
}' > scenario
(ulimit -t 30 && "$PROGRAM" scenario > out)
grep -qx "reads      1,000,000 served, 0 of them forwarded" out
tail -n 1 out | grep -qx "late       1,000,000 lines, by up to 4 ticks"

echo "a million reads wait for one record's contents"
awk 'BEGIN {
  print "sites low mid high\nrecord x low 1\nrecord y high 1\nlink x y\nlink y x\nlink mid y"
  print "at 100 delay low high 500000"
  for (i = 0; i < 1000000; i++) print "at", 100 + i, "read y x"
}' > scenario
play 30 2 --horizon 0 --carry 0
grep -qx "fetched    1 byte for 1,000,000 reads, after up to 1,000,000 ticks" out
