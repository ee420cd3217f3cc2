#!/usr/bin/env python3
# Runs the built program on a made-up district, and checks every plan that it prints against the
# input files, sharing no code with it: plans.py [SCHOOLS ROUTES_PER_SCHOOL [TIERS]]
import csv
import sys
import time
from collections import defaultdict

from common import minutes, output_of, read, rewrite_schools
from make_district import make_district

make_district("district", *map(int, sys.argv[1:3] or [30, 7]))
tiers = int(sys.argv[3]) if sys.argv[3:] else None
schools = {row["school"]: row for row in read("district", "schools")}
routes = {row["route"]: row for row in read("district", "routes")}
travel = {(row["from"], row["to"]): int(row["minutes"]) for row in read("district", "travel")}

# The board proposes three tiers, at minutes that no other plan would have.
PROPOSAL = {"high": "8:33", "middle": "7:47", "elementary": "9:12"}
for school in schools.values():
    school["proposed_start"] = PROPOSAL[school["level"]]
rewrite_schools("district", list(schools.values()))


def travel_minutes(first, second):
    if first["period"] != second["period"]:
        assert first["period"] == "morning"
        return 120
    if first["period"] == "morning":
        return travel[first["school"], second["route"]]
    return travel[first["route"], second["school"]]


def has_time(first, second):
    return minutes(first["ends"]) + travel_minutes(first, second) <= minutes(second["begins"])


def check_trip(label, trip):
    route = routes[trip["route"]]
    school = schools[route["school"]]
    assert (trip["school"], trip["period"]) == (route["school"], route["period"])
    start, end = minutes(trip["first_bell"]), minutes(trip["last_bell"])
    begins, ends = minutes(trip["begins"]), minutes(trip["ends"])
    assert minutes(school["earliest_start"]) <= start <= minutes(school["latest_start"])
    assert end - start == minutes(school["day_length"])
    assert label[0] == "A" or school["level"] != "high" or start >= minutes("8:30")
    assert label != "P1" or trip["first_bell"] == school["proposed_start"]
    assert begins >= minutes("6:45")
    assert ends - begins == int(route["minutes"])
    assert ends == start - 10 if route["period"] == "morning" else begins == end


# Returns the plan's buses and its change for families.
def check_plan(label, trips):
    assert sorted(trip["route"] for trip in trips) == sorted(routes)
    buses = defaultdict(list)
    for trip in trips:
        check_trip(label, trip)
        buses[trip["bus"]].append(trip)
    for bus in buses.values():
        assert all(has_time(first, second) for first, second in zip(bus, bus[1:]))

    # A peak with a route for every bus shows that these bell times can't do with fewer.
    peaks = defaultdict(list)
    for trip in trips:
        if trip["peak"] == "yes":
            peaks[trip["period"]].append(trip)
    assert peaks
    for peak in peaks.values():
        assert len(peak) == len(buses)
        assert not any(has_time(first, second) for first in peak for second in peak)

    starts = {(trip["school"], minutes(trip["first_bell"])) for trip in trips}
    assert len(starts) == len(schools)
    assert tiers is None or len({start for _, start in starts}) <= tiers
    change = sum(
        int(schools[name]["students"]) * abs(start - minutes(schools[name]["start"]))
        for name, start in starts
    )
    return len(buses), change


began = time.monotonic()
options = "--earliest-pickup 6:45 --csv" + (f" --tiers {tiers}" if tiers else "")
output = output_of("district", options)
print(f"{len(schools)} schools and {len(routes)} routes took {time.monotonic() - began:.0f} s")

plans = defaultdict(list)
for trip in csv.DictReader(output.splitlines()):
    plans[trip["plan"]].append(trip)
assert list(plans) == [f"{letter}{number}" for letter in "AB" for number in range(1, 6)] + ["P1"]
figures = {label: check_plan(label, trips) for label, trips in plans.items()}

for letter in "AB":
    trades = [figures[f"{letter}{number}"] for number in range(1, 6)]
    assert all(a[0] > b[0] and a[1] < b[1] for a, b in zip(trades, trades[1:])), trades
    # The ranges leave room for at least two rounds of buses, and the search has to find them.
    assert trades[-1][0] <= len(routes) / 4, trades
assert figures["A5"][0] <= figures["B5"][0]
