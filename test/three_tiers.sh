#!/bin/sh
# Runs the built program at its default effort on the made-up district of 25 schools and 360 routes.
set -eu

here=$(dirname "$0")
python3 "$here/plans.py" 25 7 3

# With pickups from 6:30, three tiers can do with 63 buses. The search has to come within two.
"$PROGRAM" district --earliest-pickup 6:30 --tiers 3 > report
grep -qx "With 25 schools and 360 routes, today's bell times need 147 buses." report
grep -qx "Today's bell times have 8 tiers. Each plan has at most 3." report
fewest=$(sed -n 's/^Buses, at the fewest *\([0-9]*\) .*/\1/p' report)
[ "$fewest" -le 65 ] || { echo "the smallest plan has $fewest buses"; exit 1; }
