#!/bin/sh
# Checks that the built program, $PROGRAM, evacuates 2,000 small tenants for about as much work as
# it takes to script their moves and clears, and prints the same.
set -eu
. "$(dirname "$0")/helpers.sh"

# Prints these statements for each tenant, alphabetically, with its name in place of each #.
for_each_tenant() {
  seq -f 't%06g' 2000 | awk -v lines="$1" '{ each = lines; gsub("#", $0, each); print each }'
}

for_each_tenant 'create # east\nbegin t #\nput t name #\ncommit t' | "$PROGRAM" scripted > created
cp -R scripted evacuated

scripting=$(for_each_tenant 'move # west\nwait #\nclear #' | time_script scripted scripted.out)
evacuating=$(echo 'evacuate east west' | time_script evacuated evacuated.out)
echo "scripting took $scripting ms, and evacuating took $evacuating ms"

{
  echo "store east: evacuating to west, 2,000 tenants"
  cat scripted.out
  echo "store east: closed, 0 tenants"
} | cmp - evacuated.out
[ "$(ls -A evacuated/east)" = .store.handover ]
[ "$evacuating" -le $((3 * scripting)) ]
