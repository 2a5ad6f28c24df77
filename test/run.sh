#!/bin/sh
# Runs the built program, $PROGRAM, on a real disk. It starts in an empty folder.
set -eu

expect_text() {
  grep -qF -- "$2" "$1" || { echo "expected '$2' in $1, but got: $(cat "$1")"; exit 1; }
}

snapshot() { find traps -printf '%p %y %s %T@ %C@\n' | sort; }

# Links, pipes and names that aren't UTF-8 don't stop a survey, and it changes nothing.
mkdir -p traps/odd outside
touch traps/odd/30-04-11.csv "traps/odd/$(printf 'caf\351 29-04-11')" outside/28-04-11
ln -s ../../outside traps/odd/out
ln -s .. traps/odd/loop
mkfifo traps/odd/pipe-27-04-11
ln -s traps shortcut
snapshot > before
"$PROGRAM" index shortcut --until 2027-01-09 > out
snapshot | diff before -
expect_text out '2011-04-30,odd/30-04-11.csv,name'
expect_text out '2011-04-29,odd/caf'
test "$(wc -l < out)" = 3

# A folder whose name isn't UTF-8 can be stated as it's named, or as the index prints it.
folder=$(printf 'caf\351')
mkdir -p "latin/$folder"
touch "latin/$folder/03-04-11"
printed=$("$PROGRAM" index latin | tail -n 1 | cut -d, -f2 | cut -d/ -f1)
for typed in "$folder" "$printed"; do
  "$PROGRAM" index latin --habit "$typed=month" > out
  expect_text out "2011-03-04,$printed/03-04-11,habit"
done

# Real modification times decide a series, until a plain copy flattens them.
mkdir timed
touch -d '2011-03-04 18:00 UTC' timed/03-04-2011.csv
touch -d '2011-05-08 09:00 UTC' timed/05-07-2011.csv
cp -a timed preserved
cp -r timed flattened
"$PROGRAM" index preserved > out
expect_text out '2011-03-04,03-04-2011.csv,file times'
"$PROGRAM" index flattened > out
expect_text out ',03-04-2011.csv,undecided'

# A folder may be deeper than a path can be long, or than the program can keep folders open.
python3 -c '
import os
for name in ["deep"] + 300 * ["a-folder-with-a-long-name"]:
    os.mkdir(name)
    os.chdir(name)
open("30-04-11", "w")'
(ulimit -n 128; "$PROGRAM" index deep > out)
expect_text out 'name/30-04-11,name'
rm -r deep

# Output that's lost is an error.
code=0
"$PROGRAM" index traps > /dev/full 2> err || code=$?
test "$code" = 3
expect_text err 'the output is incomplete'
