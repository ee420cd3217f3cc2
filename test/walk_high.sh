#!/bin/sh
# Runs the built program on a town where the plan with the fewest buses comes from the search for
# B plans. Walk High has no routes, so no A plan has a reason to move it.
set -eu

python3 "$(dirname "$0")/make_district.py" town 25 7 40
echo 'Walk High,high,900,7:30,7:00,7:15,9:00' >> town/schools.csv
"$PROGRAM" town --earliest-pickup 6:30 --drivers 61 > report
for row in \
  'Walk High +7:30  same  same  same  same  same' \
  'Walk High +7:30  8:30  8:30  8:30  8:30  8:30' \
  'Average move, within 61 buses  44.0 min \(A5\)  46.8 min \(B5\)  \+2.8 min'
do
  grep -Eqx "$row" report || { echo "expected '$row', but got: $(head -70 report)"; exit 1; }
done
