# What the scripts here share. With no #! line, it isn't run as one of them.

# Runs the script on standard input in the data folder $1, with its output in the file $2. Prints
# the milliseconds for which it computed. That leaves out the disk, and whatever else the machine is
# doing.
time_script() {
  ("$PROGRAM" "$1" > "$2" && times) | awk -F '[ms]' 'NR == 2 { print int(($1 * 60 + $2) * 1000) }'
}

# Makes the data folders "moved" and "unmoved". In each, acme is in east with $1 records.
load_large_tenant() {
  awk -v records="$1" 'BEGIN {
    print "create acme east\nbegin t acme"
    for (n = 1; n <= records; n++) {
      print "put t setting/" n " the value of setting number " n
      if (n % 10000 == 0) print "commit t\nbegin t acme"
    }
    print "commit t"
  }' | "$PROGRAM" moved > out
  cp -R moved unmoved
}

# Leaves out the move's own reports, and the names of the stores.
as_the_customer_sees_it() { sed '/^acme:/d; s/ in east//; s/ in west//' "$1"; }

# Adds a scan of each of those folders to what its runs have printed, in moved.out and unmoved.out.
# Fails if the customer could tell the two apart.
expect_move_unseen() {
  for folder in moved unmoved; do
    printf 'begin t acme\nscan t\n' | "$PROGRAM" "$folder" >> "$folder.out"
  done

  as_the_customer_sees_it unmoved.out > expected
  as_the_customer_sees_it moved.out | cmp - expected
}
