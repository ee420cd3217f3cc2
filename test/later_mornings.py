#!/usr/bin/env python3
# Runs the built program at its default effort on districts where later mornings cost no buses.
# Starting the schools at 7:30, 8:15 and 8:40 in turn has each bus serve three of them, with no time
# to spare, and puts every high school at 8:40.
import re

from common import output_of, write_district


def save(routes_per_school):
    names = [f"S{number}" for number in range(1, 19)]
    schools, routes, travel = [], [], []
    for index, name in enumerate(names):
        level = "high" if index % 3 == 2 else "elementary"
        minutes = 40 if index % 3 == 0 else 20
        schools.append((name, level, 100 * routes_per_school, "8:00", "6:40", "7:30", "8:40"))
        for number in range(routes_per_school):
            morning, afternoon = f"{name}.{number}-am", f"{name}.{number}-pm"
            routes += [(morning, name, "morning", minutes), (afternoon, name, "afternoon", minutes)]
            for other in names:
                travel += [(other, morning, 5), (afternoon, other, 5)]

    write_district(".", schools, routes, travel)


for routes_per_school, buses in [(1, "6"), (5, "30")]:
    save(routes_per_school)
    report = output_of(".", "--earliest-pickup 6:00")
    row = re.search(r"Buses, at the fewest +(\d+) \(A\d\) +(\d+) \(B\d\) +(\S+)", report)
    assert row.groups() == (buses, buses, "0"), row[0]
