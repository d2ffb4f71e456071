#!/bin/sh
# Checks that the built program, $PROGRAM, catches up on a long backlog, a commit at a time, for
# about as much work as it took to make those commits.
set -eu
. "$(dirname "$0")/helpers.sh"
commits=20000

making=$(awk -v commits="$commits" 'BEGIN {
  print "create acme east\nmove acme west batch=1 lag=0 paused"
  for (n = 1; n <= commits; n++) {
    print "begin t acme"
    for (key = 1; key <= 20; key++) print "put t " key " " n
    print "commit t"
  }
}' | time_script data out)

catching_up=$(awk -v commits="$commits" 'BEGIN {
  print "resume acme"
  for (n = 1; n <= commits / 2; n++) print "begin r acme\ncommit r"
}' | time_script data out)

echo "making the commits took $making ms, and catching up took $catching_up ms"
grep -qxF "acme: in west, east can be cleared" out
[ "$catching_up" -le $((3 * making)) ]
