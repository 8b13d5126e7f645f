#!/bin/sh
# Runs a growing archive through the built program, $PROGRAM. It's a list with back links that fills
# its sites in order, two at a time, while the users hold its newest record. It may ship three times
# its size at most, and has to disappear as one loop once they let go.
set -eu

# Grows it on $1 sites, by a record every $2 ticks.
check() {
  echo "$1 sites, and a record every $2 ticks"
  size=$((($1 - 1) * 100))
  awk -v sites="$1" -v gap="$2" -v size=$size 'BEGIN {
    for (site = 0; site < sites; site++) print "sites s" site
    for (i = 0; i < size; i++) {
      at = sprintf("at %.0f", gap * i)
      print at, "record r" i, "s" int(i / 100) + i % 2, 1000 "\n" at, "link s0 r" i
      if (!i) continue
      print at, "link r" i, "r" i - 1 "\n" at, "link r" i - 1, "r" i "\n" at, "unlink s0 r" i - 1
    }
  }' > scenario

  "$PROGRAM" scenario | tr -d , > live
  grep -qx "live       $size records" live
  test "$(awk '$1 == "shipped" { print $2 }' live)" -le $((3000 * size))

  echo "at $(($2 * size + 1000000)) unlink s0 r$((size - 1))" | "$PROGRAM" scenario - | tr -d , > dead
  grep -qx "loops      1" dead
  grep -qx "live       0 records" dead
  test "$(awk '$1 == "shipped" { print $2 }' dead)" -le $((3000 * size))
}

for gap in 100 1000 1000000000000; do
  check 16 $gap
  check 50 $gap
done
