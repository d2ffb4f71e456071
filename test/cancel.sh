#!/bin/sh
# Cancels a large tenant's move with the built program, $PROGRAM, after the destination has made and
# forgotten many commits, and while many transactions are open there.
set -eu
records=${RECORDS:-200000}
readers=$((records / 10))

awk -v records="$records" 'BEGIN {
  print "create acme east\nbegin t acme"
  for (n = 1; n <= records; n++) {
    print "put t setting/" n " the value of setting number " n
    if (n % 10000 == 0) print "commit t\nbegin t acme"
  }
  print "commit t"
}' | "$PROGRAM" moved > out
cp -R moved unmoved

workload() {
  awk -v readers="$readers" -v cancel="$1" 'BEGIN {
    for (n = 1; n <= 500; n++) {
      print "begin t acme\nput t setting/" n * 7 " changed\ndelete t setting/" n * 11 "\ncommit t"
      if (n == 250) for (r = 1; r <= readers; r++) print "begin r" r " acme"
    }
    for (n = 1700; n <= 1800; n++) print "put r" n " setting/" n " late"
    print cancel
    for (n = 1; n <= readers; n++) print "get r" n " setting/" n "\ncommit r" n
  }'
}

# Leaves out the move's own reports, and the names of the stores.
as_the_customer_sees_it() { sed '/^acme:/d; s/ in east//; s/ in west//' "$1"; }

echo 'move acme west' | "$PROGRAM" moved > out
workload 'cancel acme' | "$PROGRAM" moved > with-move
grep -qxF "acme: in east" with-move
[ "$(ls -A moved/west)" = .store.handover ]
printf 'begin t acme\nscan t\n' | "$PROGRAM" moved >> with-move

workload '' | "$PROGRAM" unmoved > without-move
printf 'begin t acme\nscan t\n' | "$PROGRAM" unmoved >> without-move

as_the_customer_sees_it without-move > expected
as_the_customer_sees_it with-move | cmp - expected
