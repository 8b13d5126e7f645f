#!/bin/sh
# Runs long scripts through the built program, $PROGRAM, in which the users swap one record for
# another, and both lead to a record with many referrers. Each takes it about a second, but would
# take minutes if a swap cost time in proportion to those referrers.
set -eu
. "$(dirname "$0")/helpers.sh"

echo "each snapshot links to a catalog with back links, and replaces the last"
awk 'BEGIN {
  print "sites a\nrecord catalog a 1"
  for (i = 0; i < 100000; i++) {
    print "record r" i, "a 1\nlink catalog r" i "\nlink r" i, "catalog"
    at = "at " 10 * i
    print at, "record v" i, "a 1\n" at, "link v" i, "catalog\n" at, "link a v" i
    if (i) print at, "unlink a v" i - 1
  }
}' > scenario
play 20 100002

for stride in 1 7919; do
  echo "records that share one target are opened in turn, $stride apart"
  awk -v stride=$stride 'BEGIN {
    n = 100000
    print "sites a b\nrecord dict a 1"
    for (i = 0; i < n; i++) print "record r" i, "a 1\nlink r" i, "dict\nlink b r" i
    for (i = 0; i < n; i++) {
      print "at", 10 * i, "link a r" i * stride % n
      if (i) print "at", 10 * i, "unlink a r" (i - 1) * stride % n
    }
  }' > scenario
  play 20 100001
done
