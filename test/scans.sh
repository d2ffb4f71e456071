#!/bin/sh
# Checks that the built program, $PROGRAM, scans about as fast while deleted records are kept for a
# move or a transaction as it does otherwise, and prints the same.
set -eu
. "$(dirname "$0")/helpers.sh"
rounds=20000

# Runs these statements, and then the rounds. Prints the milliseconds that they took.
time_rounds() {
  rm -rf data
  awk -v rounds="$rounds" -v first="$1" 'BEGIN {
    print "create a east\n" first
    for (n = 1; n <= rounds; n++) {
      print "begin t a\nput t session/" n " x\ndelete t session/" n - 1 "\nscan t\ncommit t"
    }
  }' | time_script data out
}

usual=$(time_rounds '')
grep '^t:' out > expected

for first in 'move a west paused' 'begin old a'; do
  took=$(time_rounds "$first")
  echo "after '$first', the rounds took $took ms, against $usual ms"
  grep '^t:' out | cmp - expected
  [ "$took" -le $((3 * usual)) ]
done
