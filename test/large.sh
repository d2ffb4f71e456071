#!/bin/sh
# Moves a large tenant with the built program, $PROGRAM, while many transactions are open.
set -eu
. "$(dirname "$0")/helpers.sh"
records=${RECORDS:-200000}
readers=$((records / 10))
load_large_tenant "$records"

workload() {
  awk -v readers="$readers" -v move="$1" 'BEGIN {
    for (n = 1; n <= readers; n++) print "begin r" n " acme"
    print move
    for (n = 1; n <= 500; n++) {
      print "begin t acme\nput t setting/" n * 7 " changed\ndelete t setting/" n * 11 "\ncommit t"
    }
    for (n = 1; n <= 100; n++) print "put r" n " setting/" n " late"
    for (n = 1; n <= readers; n++) print "get r" n " setting/" n "\ncommit r" n
  }'
}

workload 'move acme west' | "$PROGRAM" moved > moved.out
grep -qxF "acme: in west, east can be cleared" moved.out
echo 'clear acme' | "$PROGRAM" moved >> moved.out
[ "$(ls -A moved/east)" = .store.handover ]

workload '' | "$PROGRAM" unmoved > unmoved.out
expect_move_unseen
