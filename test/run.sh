#!/bin/sh
# Tests the output and exit codes of the built program, $PROGRAM. It runs in an empty folder.
set -eu

# Runs a command, saves what it prints in the files out and err, and checks its exit code.
expect_exit() {
  expected_code=$1
  shift
  code=0
  "$@" > out 2> err || code=$?
  if [ "$code" != "$expected_code" ]; then
    echo "$*: expected exit code $expected_code, but got $code: $(cat err)"
    exit 1
  fi
}

expect_text() {
  grep -qF -- "$2" "$1" || { echo "expected '$2' in $1, but got: $(cat "$1")"; exit 1; }
}

expect_exit 2 "$PROGRAM" missing --earliest-pickup 6:30
expect_text err 'no such file or folder'

expect_exit 0 "$PROGRAM" --help
expect_text out usage

# A plan's label has to mean the same in a later run, however the search's threads were scheduled.
example=$(dirname "$0")/../example
expect_exit 0 "$PROGRAM" "$example" --earliest-pickup 6:30 --csv
mv out first
expect_exit 0 "$PROGRAM" "$example" --earliest-pickup 6:30 --csv
cmp first out

# Trying every combination, which takes minutes, finds these same plans.
expect_exit 0 "$PROGRAM" "$example" --earliest-pickup 6:30
expect_text out 'A5        6      -10        6     1,698  33.5 min'
expect_text out 'B5        7       -9        5     1,502  48.1 min'
expect_text out 'better plans may exist'
expect_text out 'These costs come from a search'
if grep -q 'Every combination' out; then
  echo "the report says that the example's search was complete"
  exit 1
fi

expect_exit 1 "$PROGRAM" "$example" --earliest-pickup 8:30
expect_text err "Lincoln High can't start until 9:10"

# Three schools have too many combinations if they may start at any minute.
mkdir town
cat > town/schools.csv <<END
school,level,students,start,day_length,earliest_start,latest_start
Ash High,high,300,8:00,7:00,7:30,9:30
Oak,elementary,100,8:00,6:30,7:30,9:30
Fir,middle,200,8:15,6:45,7:30,9:30
END
cat > town/routes.csv <<END
route,school,period,minutes
007,Ash High,morning,20
ash-pm,Ash High,afternoon,20
END
echo from,to,minutes > town/travel.csv
expect_exit 0 "$PROGRAM" town --earliest-pickup 6:30 --step 1
expect_text out 'Average move, within 1 bus  0.0 min (A1)  15.0 min (B1)  +15.0 min'
expect_text out 'These costs come from a search, and may change with a larger --effort.'

expect_exit 0 "$PROGRAM" town --earliest-pickup 6:30 --csv
expect_text out 'A1,1,007,morning'

# A file may not link out of its folder.
mv town/travel.csv travel.csv
ln -s ../travel.csv town/travel.csv
expect_exit 2 "$PROGRAM" town --earliest-pickup 6:30
expect_text err 'town/travel.csv'

if [ -w /dev/full ]; then
  expect_exit 3 sh -c '"$0" "$1" --earliest-pickup 6:30 --step 30 > /dev/full' "$PROGRAM" "$example"
  expect_text err 'the output is incomplete'
fi
