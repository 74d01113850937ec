#!/bin/sh
# Tests the output and exit codes of the built program, $PROGRAM. It runs in an empty folder.
set -eu

# Runs a command, saves what it prints in the files out and err, and checks its exit code.
expect_exit() {
  expected_code=$1
  shift
  code=0
  "$@" > out 2> err || code=$?
  if [ "$code" != "$expected_code" ]; then
    echo "$*: expected exit code $expected_code, but got $code: $(cat err)"
    exit 1
  fi
}

expect_text() {
  grep -qF -- "$2" "$1" || { echo "expected '$2' in $1, but got: $(cat "$1")"; exit 1; }
}

examples=$(dirname "$0")/../examples

expect_exit 0 "$PROGRAM" "$examples/overlay.job"
expect_text out 'keeps the paver moving is 5 trucks'

sed 's/max trucks: 10/max trucks: 4/' "$examples/overlay.job" > few.job
expect_exit 1 "$PROGRAM" few.job
expect_text out 'There are too few trucks'

# 100,000 loads, which is far more than any real job.
sed 's/total tons: 390/total tons: 2000000/' "$examples/overlay.job" > long.job
expect_exit 0 "$PROGRAM" long.job --all
expect_text out 'keeps the paver moving is 5 trucks'
expect_text out 'in 100,000 loads'

# The fleet that's asked for is over the limit, and has to be simulated as well.
sed 's/temperature: 130/temperature: 145/; s/max trucks: 10/max trucks: 4/' long.job > spoils.job
expect_exit 1 "$PROGRAM" spoils.job --trucks 5
expect_text out 'Even with 5 trucks, 1,333,320 tons are'
expect_text out 'Rejected   1,333,320.00  tons'

# The plant is too slow, and the limit is far too high to try every fleet.
sed 's/loading minutes: 4/loading minutes: 9/; s/max trucks: 10/max trucks: 1000000000/' \
  long.job > slow.job
expect_exit 1 "$PROGRAM" slow.job
expect_text out 'The plant is too slow'

# With a head start it would work, and that takes no search through thousands of paced fleets.
{ cat slow.job; echo 'after 1e6 minutes: 112'; } | sed 's/temperature: 130/temperature: 112/' \
  > head_start.job
expect_exit 1 "$PROGRAM" head_start.job
expect_text out 'With "dispatch: paced", 11,116 trucks would keep the paver moving.'

expect_exit 0 "$PROGRAM" "$examples/paced.job"
expect_text out 'keeps the paver moving with 5 minutes to spare is 6'
expect_text out '    1      4  06:36     09:44'

# 100,000 paced loads spoil nothing, even with a truck for each, and the search still ends early.
sed 's/total tons: 390/total tons: 2000000/; s/max trucks: 10/max trucks: 1000000000/' \
  "$examples/paced.job" > long_paced.job
expect_exit 0 "$PROGRAM" long_paced.job --all --trucks 100000
expect_text out 'Any larger fleet does just the same as 6 trucks'
expect_text out 'Loaded     2,000,000.00  tons, in 100,000 loads'
expect_text out '100000      1  19:48 (day +555)  20:32 (day +555)'

# Extra trucks are tried one by one, but only until a fleet fails or more would change nothing.
{ sed 's/max trucks: 10/max trucks: 9e16/' long.job; echo 'extra trucks: 9e16'; } > extra.job
expect_exit 0 "$PROGRAM" extra.job
expect_text out "Book 8 trucks. That's 3 extra, and it also keeps the paver moving. With 9"
expect_text out 'With 8 trucks, the paver keeps moving'

{ cat long_paced.job; echo 'extra trucks: 9e16'; } > extra_paced.job
expect_exit 0 "$PROGRAM" extra_paced.job
expect_text out "Book 1,000,000,000 trucks. That's 999,999,994 extra, and it also keeps"
expect_text out '100000      1  06:36     20:32 (day +555)'
expect_text out 'Trucks 7 to 1,000,000,000 stand by from 06:36'

expect_exit 2 "$PROGRAM" missing
expect_text err 'no such file or folder'

if [ -w /dev/full ]; then
  expect_exit 3 sh -c '"$0" few.job > /dev/full' "$PROGRAM"
fi

expect_exit 0 "$PROGRAM" --help
expect_text out usage
