#!/bin/sh
# Cancels a large tenant's move with the built program, $PROGRAM, after the destination has made and
# forgotten many commits, and while many transactions are open there.
set -eu
. "$(dirname "$0")/helpers.sh"
records=${RECORDS:-200000}
readers=$((records / 10))
load_large_tenant "$records"

workload() {
  awk -v readers="$readers" -v cancel="$1" 'BEGIN {
    for (n = 1; n <= 500; n++) {
      print "begin t acme\nput t setting/" n * 7 " changed\ndelete t setting/" n * 11 "\ncommit t"
      if (n == 250) for (r = 1; r <= readers; r++) print "begin r" r " acme"
    }
    for (n = 1700; n <= 1800; n++) print "put r" n " setting/" n " late"
    print cancel
    for (n = 1; n <= readers; n++) print "get r" n " setting/" n "\ncommit r" n
  }'
}

echo 'move acme west' | "$PROGRAM" moved > out
workload 'cancel acme' | "$PROGRAM" moved > moved.out
grep -qxF "acme: in east" moved.out
[ "$(ls -A moved/west)" = .store.handover ]

workload '' | "$PROGRAM" unmoved > unmoved.out
expect_move_unseen
