#!/usr/bin/env python3
# Runs the built program on districts where only six schools may move. With a coarse step and a
# limit on tiers, they may also take the other schools' starts, which makes millions of plans.
from common import output_of, read, rewrite_schools
from make_district import make_district

FIXED = ["7:50", "8:05", "8:10", "8:20", "8:35", "8:40", "8:50"]


def report(school_count, routes_per_school):
    make_district(".", school_count, routes_per_school)
    schools = read(".", "schools")
    for index, school in enumerate(schools):
        start = "7:45" if index < 6 else FIXED[(index - 6) % len(FIXED)]
        school.update(start=start, earliest_start=start, latest_start="9:00" if index < 6 else start)
    rewrite_schools(".", schools)

    # Each takes seconds. The limit leaves room for a slow and busy machine.
    return output_of(".", "--earliest-pickup 6:45 --step 15 --tiers 10", timeout=150)


assert "Every combination of start times was tried" in report(13, 1)
city = report(130, 11)
assert "There are too many combinations to try them all" in city
assert "\nA5      956 " in city, city[:1000]
