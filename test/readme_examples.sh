#!/bin/sh
# Runs each example in README.md on the built program, $PROGRAM. An example is a block of sh, and
# the next block of text is what it has to print.
set -eu

awk '
  /^```sh$/ { count++; file = "example" count ".sh"; wants_output = 1; next }
  /^```text$/ && wants_output { file = "example" count ".expected"; wants_output = 0; next }
  /^```/ { file = "" }
  file != "" { print > file }
' "$(dirname "$0")/../README.md"

mkdir tmp
ln -s "$PROGRAM" tmp/main
for example in example*.sh; do
  sh -e "$example" > out  # This also fails if no example was found.
  diff "${example%.sh}.expected" out
done
