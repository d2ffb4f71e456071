#!/bin/sh
# Checks that the built program, $PROGRAM, evacuates 2,000 small tenants for about as much work as
# it takes to script their moves and clears, and prints the same.
set -eu

# Prints these statements for each tenant, alphabetically, with its name in place of each #.
for_each_tenant() {
  seq -f 't%06g' 2000 | awk -v lines="$1" '{ each = lines; gsub("#", $0, each); print each }'
}

# Runs the script on standard input, and prints the milliseconds for which it computed. That leaves
# out the disk, and whatever else the machine is doing.
time_script() {
  ("$PROGRAM" "$1" > "$1.out" && times) |
    awk -F '[ms]' 'NR == 2 { print int(($1 * 60 + $2) * 1000) }'
}

for_each_tenant 'create # east\nbegin t #\nput t name #\ncommit t' | "$PROGRAM" scripted > created
cp -R scripted evacuated

scripting=$(for_each_tenant 'move # west\nwait #\nclear #' | time_script scripted)
evacuating=$(echo 'evacuate east west' | time_script evacuated)
echo "scripting took $scripting ms, and evacuating took $evacuating ms"

{
  echo "store east: evacuating to west, 2,000 tenants"
  cat scripted.out
  echo "store east: closed, 0 tenants"
} | cmp - evacuated.out
[ "$(ls -A evacuated/east)" = .store.handover ]
[ "$evacuating" -le $((3 * scripting)) ]
