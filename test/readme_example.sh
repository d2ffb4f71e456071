#!/bin/sh
# Runs the README's example on the built program, $PROGRAM.
set -eu

"$PROGRAM" data > out <<END
create acme east
begin ann acme
begin bob acme
put ann theme dark
put bob region eu
move acme west
wait acme
begin cat acme
put cat theme light
commit cat
get ann region
commit ann
commit bob
clear acme
END

diff - out <<END
acme: created in east
ann: began in east at version 0
bob: began in east at version 0
acme: in east, copying version 0 to west, 0 records so far
acme: in east, west is catching up, 0 writes behind
acme: in west, 2 old transactions still in east
cat: began in west at version 0
cat: committed as version 1
ann: region is not set
ann: aborted, theme was changed in west
bob: committed as version 2
acme: in west, east can be cleared
acme: in west
END
