#!/bin/sh
# Checks the plans for a district the size of a large city's, which takes about two minutes. Set
# PROGRAM to the full path of the built program.
set -eu

project=$(cd "$(dirname "$0")/.." && pwd)
folder=$(mktemp -d)
trap 'rm -r "$folder"' EXIT
cd "$folder"
python3 "$project/test/plans.py" 130 11
python3 "$project/test/plans.py" 130 11 3
