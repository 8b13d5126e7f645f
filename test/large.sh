#!/bin/sh
# Runs large archives through the built program, $PROGRAM. Every loop has to disappear. Of a ring,
# only the records that aren't at its highest site may move, once each.
set -eu

# Writes a scenario with $1 rings of $2 records on 16 sites, and the least moves that it needs.
rings() {
  awk -v rings="$1" -v size="$2" 'BEGIN {
    srand(1)
    for (site = 0; site < 16; site++) {
      print "sites s" site
      for (other = 0; other < site; other++) print "delay s" site, "s" other, int(rand() * 40)
    }

    for (ring = 0; ring < rings; ring++) {
      top = 0
      for (i = 0; i < size; i++) {
        home[i] = int(rand() * 16)
        if (home[i] > top) top = home[i]
        print "record r" ring "." i, "s" home[i], 1000
      }

      for (i = 0; i < size; i++) {
        print "link r" ring "." i, "r" ring "." (i + 1) % size
        if (home[i] != top) moves++
      }

      print "link s" home[0], "r" ring ".0"
      print "at", int(rand() * 100000), "unlink s" home[0], "r" ring ".0"
    }

    print moves > "least"
  }'
}

check() {
  rings "$1" "$2" > scenario
  "$PROGRAM" scenario > out
  tail -n 6 out | tr -d , > totals
  grep -qx "loops      $1" totals
  grep -qx "shipped    $(cat least)000 bytes in $(cat least) moves" totals
  grep -qx "live       0 records" totals
}

check 100000 5
check 1 100000

# A doubly linked list is a chain of loops that share records, so some of them may move again.
awk 'BEGIN {
  srand(1)
  for (site = 0; site < 50; site++) print "sites s" site
  for (i = 0; i < 10000; i++) {
    home = int(rand() * 50)
    if (home != 49) moves++
    print "record r" i, "s" home, 1
    if (i > 0) print "link r" i, "r" i - 1 "\nlink r" i - 1, "r" i
  }

  print moves > "least"
}' > scenario
"$PROGRAM" scenario | tr -d , > out
grep -qx "loops      1" out
test "$(awk '$1 == "shipped" { print $2 }' out)" -le $(($(cat least) * 16 / 10))
