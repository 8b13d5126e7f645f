#!/bin/sh
# Runs a large archive through the built program, $PROGRAM, with --carry and without. The same loops
# have to go at the same times, and only the contents that are read may be shipped.
set -eu

# Each ring has 4 records on 16 sites, and is gathered while s0's users hold it. Every other ring is
# then read where it was gathered.
awk 'BEGIN {
  srand(1)
  for (site = 0; site < 16; site++) {
    print "sites s" site
    for (other = 0; other < site; other++) print "delay s" site, "s" other, int(rand() * 40)
  }

  for (ring = 0; ring < 100000; ring++) {
    for (i = 0; i < 4; i++) print "record r" ring "." i, "s" 1 + 4 * i + int(rand() * 3), 1000
    for (i = 0; i < 4; i++) {
      link = "r" ring "." i " r" ring "." (i + 1) % 4
      print "link", link
      if (ring % 2) print "at", 10000 + int(rand() * 1000), "read", link
    }

    print "link s0 r" ring ".0\nat 11000 unlink s0 r" ring ".0"
  }
}' > scenario

"$PROGRAM" scenario --horizon 0 > whole
"$PROGRAM" scenario --horizon 0 --carry 999 > bare
grep disappears whole | cut -d : -f 1 > expected
grep disappears bare | cut -d : -f 1 | cmp - expected
grep -qx "shipped    300,000,000 bytes in 300,000 moves" whole
grep -qx "loops      100,000" bare
grep -qx "shipped    150,000,000 bytes in 300,000 moves" bare
grep -qx "saved      150,000,000 bytes" bare
grep -qx "fetched    150,000,000 bytes for 150,000 reads, after up to [0-9]* ticks" bare
grep -qx "reads      200,000 served, 0 of them forwarded" bare
