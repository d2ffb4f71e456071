#!/bin/sh
# Kills the built program, $PROGRAM, while it moves a busy tenant back and forth on a real disk.
set -eu

# Prints a script with no end. The commit with version n sets both a and b to n.
busy_script() {
  awk -v version="$1" -v ending="${2:-clear acme}" 'BEGIN {
    for (;;) {
      version++
      print "begin t acme\nput t a " version
      if (version % 3 == 0) {
        print "resume acme\n" ending "\nmove acme " (version % 2 ? "east" : "west") " batch=1"
      }
      print "put t b " version "\ncommit t"
    }
  }'
}

# Kills the last program that was started, and checks that it reported all but its last commit.
kill_and_check() {
  sleep "0.0$1"
  kill -9 $!
  wait

  reported=$((version + $(grep -c 'committed as' out || true)))
  printf 'begin r acme\nscan r\n' | "$PROGRAM" data > found
  version=$(sed -n 's/^r: began in .* at version //p' found)
  echo "$reported commits were reported, and $version were found"
  [ "$version" -eq "$reported" ] || [ "$version" -eq $((reported + 1)) ]
  grep -qxF "r: a = $version (version $version)" found
  grep -qxF "r: b = $version (version $version)" found
}

printf 'create acme east\nbegin t acme\nput t a 1\nput t b 1\ncommit t\n' | "$PROGRAM" data > out
version=1
for delay in $(seq 11 50); do
  : > out  # On a slow machine, the kill may come before the next line has opened it.
  busy_script "$version" | "$PROGRAM" data > out &
  kill_and_check "$delay"
done

# These moves are canceled after their switch.
for delay in $(seq 11 50); do
  : > out
  busy_script "$version" 'wait acme\ncancel acme' | "$PROGRAM" data > out &
  kill_and_check "$delay"
done

# A script in a file that only commits never waits, so nothing else would write out its reports.
for delay in $(seq 41 50); do
  busy_script "$version" | grep -E '^(begin|put|commit) ' | head -n 200000 > script
  : > out
  "$PROGRAM" data script > out &
  kill_and_check "$delay"
done
