#!/bin/sh
# Tests the output and exit codes of the built program, $PROGRAM. It runs in an empty folder.
set -eu

printf 'sites low high\nrecord a low 100\n' > archive
"$PROGRAM" archive | grep -q "reclaimed  100 bytes in 1 record"

code=0
"$PROGRAM" missing 2> err || code=$?
test "$code" = 2
grep -q 'no such file or folder' err
