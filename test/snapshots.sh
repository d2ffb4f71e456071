#!/bin/sh
# Checks that the built program, $PROGRAM, scans a snapshot of one record for about as much work as
# it takes to get that record, whichever snapshot it is and whatever is kept for others.
set -eu
. "$(dirname "$0")/helpers.sh"
rounds=10000

# Prints a script in which the snapshot at version n has just session/n. The transaction "old" is at
# version 1, and a reader is left at each later version. The readers look at the end, in the order
# that `stride` gives.
script() {
  awk -v verb="$1" -v move="$2" -v stride="$3" -v rounds="$rounds" '
    function look(id, n) { print verb " " id (verb == "get" ? " session/" n : "") }
    BEGIN {
      print "create a east\nbegin t a\nput t session/1 x\ncommit t\nbegin old a\n" move
      for (n = 2; n <= rounds; n++) {
        print "begin t a\nput t session/" n " x\ndelete t session/" n - 1 "\ncommit t"
        print "begin r" n " a"
        look("old", 1)
        if (stride == 0) look("r" n, n)
      }
      for (turn = 0; turn < rounds; turn++) {
        n = 1 + turn * stride % rounds
        if (n > 1) look("r" n, n)
      }
    }'
}

# Prints the milliseconds that the script took, in a new data folder.
time_looks() {
  rm -rf data
  script "$@" | time_script data "$1.out"
}

check() {
  getting=$(time_looks get "$2" "$3")
  scanning=$(time_looks scan "$2" "$3")
  echo "$1: getting took $getting ms, and scanning took $scanning ms"
  cmp get.out scan.out
  [ "$scanning" -le $((4 * getting)) ]
}

check 'as each begins, after a switch' 'move a west\nwait a' 0
check 'oldest first' '' 1
check 'newest first, during a paused move' 'move a west paused' $((rounds - 1))
check 'scattered' '' 3571
