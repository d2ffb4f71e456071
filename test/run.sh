#!/bin/sh
# Runs the built program, $PROGRAM, in an empty folder.
set -eu

printf 'create acme east\nbegin t acme\nput t theme dark\ncommit t\n' | "$PROGRAM" data > out
printf 'begin t acme\nscan t\n' | "$PROGRAM" data > out
grep -qxF 't: theme = dark (version 1)' out
