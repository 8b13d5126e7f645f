#!/bin/sh
# Runs a million rewrites through the built program, $PROGRAM. The same loops have to go at the same
# times as without them, and each shipment has to count at the size that it had.
set -eu

# Each pair is gathered while s0's users hold it. Its lower record is rewritten before it moves, and
# again after. Every other one is read just before that, so its old contents are still shipped.
awk 'BEGIN {
  print "sites s0 s1 s2"
  for (i = 0; i < 100000; i++) {
    print "record x" i, "s1 1\nrecord y" i, "s2 0\nlink x" i, "y" i "\nlink y" i, "x" i
    print "link s0 y" i "\nat 10 rewrite x" i, 1000
    if (i % 2) print "at", 1000 + i, "read y" i, "x" i
    for (size = 1; size <= 9; size++) print "at", 1000 + i + size, "rewrite x" i, 500 * size
    print "at", 2000 + i, "unlink s0 y" i
  }
}' > scenario

grep -v rewrite scenario | "$PROGRAM" - --horizon 0 | grep disappears | cut -d : -f 1 > expected
(ulimit -t 30 && "$PROGRAM" scenario --horizon 0 > whole)
(ulimit -t 30 && "$PROGRAM" scenario --horizon 0 --carry 999 > bare)
for out in whole bare; do
  grep disappears $out | cut -d : -f 1 | cmp - expected
  grep -qx "reclaimed  450,000,000 bytes in 200,000 records" $out
done

grep -qx "shipped    100,000,000 bytes in 100,000 moves" whole
grep -qx "shipped    50,000,000 bytes in 100,000 moves" bare
grep -qx "saved      50,000,000 bytes" bare
grep -qx "fetched    50,000,000 bytes for 50,000 reads, after up to 1 tick" bare
