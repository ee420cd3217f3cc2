#!/usr/bin/env python3
# Runs the built program on small, awkward districts with every option varied. Each plan in the CSV
# is checked against the files and options, and each figure in the report is worked out again from
# those plans. It shares no code with the program.
import csv
import random
import re
from collections import Counter, defaultdict
from itertools import combinations
from types import SimpleNamespace as Record

from common import clock, minutes, run_program, write_district


def signed(number):
    return f"{number:+}" if number else "0"


def buses(count):
    return "1 bus" if count == 1 else f"{count} buses"


def counted(count, noun):
    return f"{count} {noun}" + ("" if count == 1 else "s")


# Days may be so short that the rushes overlap, and travel rows may be missing or disagree.
def make_case(rng, school_counts=(1, 2, 3, 3)):
    schools, routes = {}, {}
    for number in range(rng.choice(school_counts)):
        earliest = rng.randint(420, 480)
        schools[f"S{number}"] = Record(
            level=rng.choice(["high", "high", "middle", "elementary"]),
            students=rng.randint(1, 900),
            today=rng.randint(440, 510),
            day=rng.choice([60, 150, 380, 400, 420]),
            earliest=earliest,
            latest=earliest + rng.choice([rng.randint(0, 60), rng.randint(80, 120), 120]),
            group="",
        )
    for number in range(rng.randint(1, 14)):
        routes[f"R{number}"] = Record(
            school=rng.choice(list(schools)),
            period=rng.choice(["morning", "afternoon"]),
            minutes=rng.randint(5, 40),
        )
    names = [*schools, *routes]
    travel = [
        (rng.choice(names), rng.choice(names), rng.randint(0, 25)) for _ in range(10 * len(names))
    ]
    return Record(
        schools=schools,
        routes=routes,
        travel=travel,
        pickup=rng.randint(380, 440),
        later=rng.randint(470, 530),
        drivers=rng.randint(1, 6),
        plans=rng.randint(3, 4),
        step=rng.choice([4, 5, 15]),
        early=rng.randint(0, 20),
        midday=rng.choice([15, 60, 200]),
        tiers=None,
    )


def make_tiered_case(rng):
    case = make_case(rng, [2, 3, 4, 5])
    case.tiers = rng.choice([None, 1, 1, 2, 3])
    case.pickup -= 20
    for school in case.schools.values():
        school.group = rng.choice(["", "", "", "a", "a", "S0", "exempt"])
    return case


def save(case, proposal=None):
    schools = [
        (name, s.level, s.students, *map(clock, [s.today, s.day, s.earliest, s.latest]), s.group)
        for name, s in case.schools.items()
    ]
    more_columns = ["tier_group"]
    if proposal:
        more_columns.append("proposed_start")
        schools = [(*row, clock(proposal[row[0]]) if row[0] in proposal else "") for row in schools]
    routes = [(name, r.school, r.period, r.minutes) for name, r in case.routes.items()]
    write_district(".", schools, routes, case.travel, more_columns)


def run(case, *more):
    options = (
        f"--earliest-pickup {clock(case.pickup)} --high-school-start {clock(case.later)} "
        f"--drivers {case.drivers} --plans {case.plans} --step {case.step} "
        f"--arrive-early {case.early} --midday-travel {case.midday}"
    )
    options += f" --tiers {case.tiers}" if case.tiers else ""
    return run_program(".", " ".join([options, *more]))


def allowed_starts(case, name, letter):
    school = case.schools[name]
    offsets = [
        -case.early - route.minutes if route.period == "morning" else school.day
        for route in case.routes.values()
        if route.school == name
    ]
    return [
        start
        for start in range(school.earliest, school.latest + 1)
        if all(start + offset >= case.pickup for offset in offsets)
        and (letter != "B" or school.level != "high" or start >= case.later)
    ]


def common_starts(case, names, letter):
    return sorted(set.intersection(*(set(allowed_starts(case, name, letter)) for name in names)))


# The schools of each group and each ungrouped school, by the name that a reason gives them.
def units(case):
    found = defaultdict(list)
    for name, school in case.schools.items():
        if school.group != "exempt":
            found[f"group {school.group}" if school.group else name].append(name)
    return found


def tiers_of(case, starts):
    tiers = defaultdict(list)
    for name, start in starts.items():
        if case.schools[name].group != "exempt":
            tiers[start].append(name)
    return tiers


# Returns each way to word why groups or tiers leave no plan, which is empty if they leave one.
def true_reasons(case, letter):
    common = {unit: set(common_starts(case, names, letter)) for unit, names in units(case).items()}
    if divided := [unit.removeprefix("group ") for unit, starts in common.items() if not starts]:
        return [[f"Group {name} has no start that suits all its schools." for name in divided]]

    lasts = {max(starts) for starts in common.values()}
    needed = min(
        count
        for count in range(len(lasts) + 1)
        for times in combinations(lasts, count)
        if all(starts.intersection(times) for starts in common.values())
    )
    if case.tiers is None or needed <= case.tiers:
        return []
    reasons = [
        [f"It takes {needed} tiers, since no two of these can start together: {', '.join(apart)}."]
        for apart in combinations(common, needed)
        if not any(common[a] & common[b] for a, b in combinations(apart, 2))
    ]
    assert reasons
    return reasons


# A B plan counts as an A plan too, so an A plan may have either letter's first minute. A proposal
# may have any minute.
#
# This is stricter than NOTES.md, which also lets a tier in an A plan keep a B plan's minute after
# the high schools that gave it that minute have gone back to today's start. None of these districts
# has such a tier. If a new one fails the last assertion, look for that first.
def check_times(case, label, starts):
    tiers = tiers_of(case, starts)
    assert case.tiers is None or len(tiers) <= case.tiers
    assert all(len({starts[name] for name in names}) == 1 for names in units(case).values())
    if label == "P1":
        return
    exempt = [[name] for name, school in case.schools.items() if school.group == "exempt"]
    for names in [*(tiers if case.tiers else units(case)).values(), *exempt]:
        todays = [case.schools[name].today for name in names]
        times = []
        for letter in {label[0], "B"}:
            common = common_starts(case, names, letter)
            times += [t for t in common if t % case.step == 0 or t in todays] or common[:1]
        assert starts[names[0]] in times


def tiers_line(case, label, starts):
    tiers = sorted(tiers_of(case, starts).items())
    cells = [f"{clock(time)} ({counted(len(names), 'school')})" for time, names in tiers]
    return f"{label}'s tiers: {', '.join(cells) or 'none'}"


def check_tier_lines(case, report, starts):
    expected = []
    if case.tiers:
        today = counted(len(tiers_of(case, {n: s.today for n, s in case.schools.items()})), "tier")
        expected.append(f"Today's bell times have {today}. Each plan has at most {case.tiers}.")
        assert report.splitlines()[1] == expected[0]
        expected += [tiers_line(case, label, starts[label]) for label in starts]
    assert re.findall(r"(?m)^(?:Today's bell times have|\w+'s tiers).*", report) == expected


def listed_times(case, first, second):
    before, after = case.routes[first], case.routes[second]
    origins = [first, before.school] if before.period == "morning" else [first]
    destinations = [second, after.school] if after.period == "afternoon" else [second]
    return [time for a, b, time in case.travel if a in origins and b in destinations]


def travel_minutes(case, first, second):
    is_midday = (case.routes[first].period, case.routes[second].period) == ("morning", "afternoon")
    return max(listed_times(case, first, second), default=case.midday if is_midday else None)


# The trips with no travel time, apart from those that could only go back in time.
def missing_trips(case):
    def begins(route, pick):
        school = case.schools[route.school]
        start = pick(school.today, school.earliest, school.latest)
        return start + (school.day if route.period == "afternoon" else -case.early - route.minutes)

    return [
        f"{first} to {second}"
        for first, before in case.routes.items()
        for second, after in case.routes.items()
        if travel_minutes(case, first, second) is None
        and before.school != after.school
        and (
            before.period == after.period
            or begins(before, min) + before.minutes <= begins(after, max)
        )
    ]


# The midday trips with no listed time that some starts leave less than the assumed time for.
def tight_midday_trips(case):
    def starts(route):
        school = case.schools[route.school]
        return {school.today, *range(school.earliest, school.latest + 1)}

    def is_tight(before, after):
        day = case.schools[after.school].day
        return any(
            0 <= (other + day) - (start - case.early) < case.midday
            for start in starts(before)
            for other in ([start] if before.school == after.school else starts(after))
        )

    return [
        f"{first} to {second}"
        for first, before in case.routes.items()
        for second, after in case.routes.items()
        if (before.period, after.period) == ("morning", "afternoon")
        and not listed_times(case, first, second)
        and is_tight(before, after)
    ]


# Whichever way the plans are printed, the user hears once of the times that are missing, and once
# of those that are assumed.
def check_warnings(case, outputs, seen):
    for kind, words, trips in [
        ("missing times", "rules out", missing_trips(case)),
        ("assumed times", f"{case.midday} minutes. That may rule out", tight_midday_trips(case)),
    ]:
        expected = [(str(len(trips)), trips[0])] if trips else []
        for output in outputs:
            found = re.findall(rf"{words} (\d+) .*, such as (.*)\.", output.stdout + output.stderr)
            assert found == expected, output.args
        seen[kind] += bool(trips)


# `starts` comes from the report. A plan's rows in the CSV are its trips, and then the schools that
# have no routes.
def check_plan(case, label, rows, starts):
    trips, others = rows[: len(case.routes)], rows[len(case.routes) :]
    assert {row["school"] for row in rows} == set(case.schools)
    assert [{column: cell for column, cell in row.items() if cell} for row in others] == [
        {
            "plan": label,
            "school": name,
            "first_bell": clock(starts[name]),
            "last_bell": clock(starts[name] + school.day),
        }
        for name, school in case.schools.items()
        if all(route.school != name for route in case.routes.values())
    ]
    for name, start in starts.items():
        assert start in allowed_starts(case, name, label[0])
    check_times(case, label, starts)
    assert sorted(trip["route"] for trip in trips) == sorted(case.routes)
    last_trips = {}
    for trip in trips:
        route = case.routes[trip["route"]]
        start, end = starts[route.school], starts[route.school] + case.schools[route.school].day
        begins = start - case.early - route.minutes if route.period == "morning" else end
        printed = [trip[column] for column in ["first_bell", "last_bell", "begins", "ends"]]
        assert printed == [clock(time) for time in [start, end, begins, begins + route.minutes]]
        if previous := last_trips.get(trip["bus"]):
            drive = travel_minutes(case, previous["route"], trip["route"])
            assert int(trip["drive_minutes"]) == drive
            assert minutes(previous["ends"]) + drive <= begins
        last_trips[trip["bus"]] = trip

    moves = [(abs(starts[name] - s.today), s.students) for name, s in case.schools.items()]
    return Record(
        label=label,
        trips=trips,
        buses=len(last_trips),
        moves=[(move, students) for move, students in moves if move],
        change=sum(move * students for move, students in moves),
    )


# The average move, to the nearest tenth of a minute.
def average(case, change):
    students = sum(school.students for school in case.schools.values())
    tenths = (20 * change + students) // (2 * students)
    return f"{tenths // 10}.{tenths % 10} min"


def summary_row(case, plan, buses_today):
    return [
        plan.label,
        str(plan.buses),
        signed(plan.buses - buses_today),
        str(len(plan.moves)),
        f"{sum(students for _, students in plan.moves):,}",
        average(case, plan.change),
        f"{max((move for move, _ in plan.moves), default=0)} min",
        clock(min(minutes(trip["begins"]) for trip in plan.trips)),
        clock(max(minutes(trip["ends"]) for trip in plan.trips)),
    ]


def best_within(case, plans):
    fitting = [plan for plan in plans if plan.buses <= case.drivers]
    return min(fitting, key=lambda plan: plan.change, default=None)


def cost_rows(case, any_start, later):
    a, b = (min(plans, key=lambda plan: plan.buses) for plans in [any_start, later])
    cells = [f"{plan.buses} ({plan.label})" for plan in [a, b]]
    yield ["Buses, at the fewest", *cells, signed(b.buses - a.buses)]
    a, b = best_within(case, any_start), best_within(case, later)
    cells = [f"{average(case, p.change)} ({p.label})" if p else "no plan" for p in [a, b]]
    cost = [f"+{average(case, b.change - a.change)}"] if a and b else []
    yield [f"Average move, within {buses(case.drivers)}", *cells, *cost]


def read_starts(case, rows):
    starts, labels = defaultdict(dict), []
    for first, *cells in rows:
        if first == "Start times":
            labels = cells[1:]
        elif first in case.schools:
            today = case.schools[first].today
            assert cells[0] == clock(today)
            for label, cell in zip(labels, cells[1:]):
                starts[label][first] = today if cell == "same" else minutes(cell)
    return starts


def check_report(case, report, table, seen):
    rows = [re.split(r"  +", line.strip()) for line in report.splitlines()]
    starts, trips = read_starts(case, rows), defaultdict(list)
    for trip in csv.DictReader(table.splitlines()):
        trips[trip["plan"]].append(trip)
    assert list(starts) == list(trips)
    plans = [check_plan(case, label, trips[label], starts[label]) for label in trips]
    any_start, later = ([plan for plan in plans if plan.label[0] == letter] for letter in "AB")
    has_high_school = any(school.level == "high" for school in case.schools.values())
    blocking = [name for name in case.schools if not allowed_starts(case, name, "B")]
    assert 1 <= len(any_start) <= case.plans and len(later) <= case.plans
    reasons = true_reasons(case, "B") if has_high_school and not blocking else []
    assert bool(later) == (has_high_school and not blocking and not reasons)
    given = re.search(r"(?s)\nThere are no B plans\.\n(.*?)\n\n", report)
    assert given[1].splitlines() in reasons if reasons else not given
    seen["no B plans for a group or a tier"] += bool(reasons)
    check_tier_lines(case, report, starts)
    assert re.findall(r"no B plans while (\w+)'s", report) == blocking
    assert re.findall(r"(\w+) moves in every plan", report) == [
        name for name, s in case.schools.items() if s.today not in allowed_starts(case, name, "A")
    ]

    buses_today = int(re.search(r"today's bell times need (\d+)", report)[1])
    for plan in plans:
        assert summary_row(case, plan, buses_today) in rows
        assert plan.change > 0 or plan.buses == buses_today
        peaks = re.search(rf"\n{plan.label} needs .*\n((  .*\n)+)", report)[1]
        in_peak = [trip["route"] for trip in plan.trips if trip["peak"] == "yes"]
        assert sorted(re.findall(r"R\d+", peaks)) == sorted(in_peak) != []

    verdicts = [
        f"With {buses(case.drivers)} or fewer, {best.label} changes the least."
        if (best := best_within(case, offers))
        else f"None of these gets by with {buses(case.drivers)}."
        for offers in [any_start, later]
        if offers
    ]
    assert re.findall(r"(?m)^(?:With .* or fewer|None of these).*", report) == verdicts
    seen["blocked"] += bool(blocking)
    seen["no routes"] += len(trips["A1"]) > len(case.routes)
    if later:
        costs = list(cost_rows(case, any_start, later))
        assert [row for row in rows if row[0].startswith(("Buses,", "Average move,"))] == costs
        assert "-" not in re.search(r"(?s) Cost\n(.*?)\n\n", report)[1], "a cost is negative"
        seen["costs buses"] += costs[0][3] != "0"
        seen["too few drivers"] += "no plan" in costs[1]


# Most groups get one start that suits them all. The other cells are blank, or may break a rule.
def make_proposal(case, rng):
    exempt = [[name] for name, school in case.schools.items() if school.group == "exempt"]
    proposal = {}
    for names in [*units(case).values(), *exempt]:
        proposal |= dict.fromkeys(names, rng.choice(common_starts(case, names, "A")))
    for name, school in case.schools.items():
        if rng.random() < 0.15:
            proposal[name] = rng.randint(school.earliest - 10, school.latest + 10)
        elif rng.random() < 0.15 and len(proposal) > 1:
            del proposal[name]
    return proposal


def objections(case, starts):
    for name, school in case.schools.items():
        if not school.earliest <= starts[name] <= school.latest:
            yield "range", f"{name}'s start of {clock(starts[name])} is outside its allowed range."
        elif starts[name] not in allowed_starts(case, name, "A"):
            reason = f"means a pickup before {clock(case.pickup)}"
            yield "pickup", f"{name}'s start of {clock(starts[name])} {reason}."
    for unit, names in units(case).items():
        if len({starts[name] for name in names}) > 1:
            yield "group", f"It splits {unit}."
    if case.tiers and (count := len(tiers_of(case, starts))) > case.tiers:
        yield "tiers", f"It has {count} tiers, but each plan has at most {case.tiers}."


# Each route that can be given another to follow on from saves a bus.
def fewest_buses(case, trips):
    def can_follow(first, second):
        drive = travel_minutes(case, first["route"], second["route"])
        return drive is not None and minutes(first["ends"]) + drive <= minutes(second["begins"])

    def find_next(trip, tried):
        for other in trips:
            if other["route"] not in tried and can_follow(trip, other):
                tried.add(other["route"])
                if other["route"] not in previous or find_next(previous[other["route"]], tried):
                    previous[other["route"]] = trip
                    return True
        return False

    previous = {}
    return len(trips) - sum(find_next(trip, set()) for trip in trips)


# With `--show P1`, the plan is the full CSV's, and the messages are those of any other timetable.
def check_shown_proposal(case, table, rows):
    shown, shown_table = run(case, "--show", "P1"), run(case, "--show", "p1", "--csv")
    assert shown.returncode == shown_table.returncode == (0 if rows else 2)
    assert list(csv.DictReader(shown_table.stdout.splitlines())) == rows
    missing = "" if rows else "bells: there's no plan {}\n"
    assert shown_table.stderr == table.stderr + missing.format("p1")
    apart_from_b = re.sub(r"bells: (There are no B plans|Group|It takes).*\n", "", table.stderr)
    assert shown.stderr == apart_from_b + missing.format("P1")
    assert rows or shown.stdout == shown_table.stdout == ""
    trips = [(row["route"], row["begins"], row["ends"]) for row in rows if row["route"]]
    assert re.findall(r"(R\d+) .* (\d+:\d+) +(\d+:\d+)", shown.stdout) == trips


# `plain` and `plain_table` are the runs without a proposal, which may only be added to.
def check_proposal(case, proposal, plain, plain_table, seen):
    save(case, proposal)
    report, table = run(case), run(case, "--csv")
    assert (report.returncode, table.returncode, report.stderr) == (0, 0, "")
    plans, peaks = re.split("(?=Routes that set the peak)", plain.stdout)
    parts = [re.escape(plans), r"P\. The proposal\n-{15}\n\n(.*)\n\n", re.escape(peaks), "(.*)"]
    section, peak = re.fullmatch("".join(parts), report.stdout, re.DOTALL).groups()
    assert table.stdout.startswith(plain_table.stdout)
    rows = list(csv.DictReader(table.stdout.splitlines()))[plain_table.stdout.count("\n") - 1 :]
    check_shown_proposal(case, table, rows)

    starts = {name: proposal.get(name, school.today) for name, school in case.schools.items()}
    if found := list(objections(case, starts)):
        lines = ["The proposal isn't priced, since it breaks the rules that every plan keeps."]
        lines += [line for _, line in found]
        assert section.splitlines() == lines and not peak and not rows
        assert table.stderr == plain_table.stderr + "".join(f"bells: {line}\n" for line in lines)
        seen.update(f"proposal refused for {kind}" for kind in {kind for kind, _ in found})
        return

    assert table.stderr == plain_table.stderr and {row["plan"] for row in rows} == {"P1"}
    plan = check_plan(case, "P1", rows, starts)
    assert plan.buses == fewest_buses(case, plan.trips)
    buses_today = int(re.search(r"today's bell times need (\d+)", plans)[1])
    _, _, row, *rest = section.splitlines()
    assert re.split(r"  +", row) == summary_row(case, plan, buses_today)
    assert rest == (["", tiers_line(case, "P1", starts)] if case.tiers else [])
    in_peak = [trip["route"] for trip in plan.trips if trip["peak"] == "yes"]
    assert peak.startswith("\nP1 needs ") and sorted(re.findall(r"R\d+", peak)) == sorted(in_peak)
    seen["proposal priced"] += 1


seen = Counter()
for seed in range(900):
    rng = random.Random(seed)
    case = (make_case if seed < 500 else make_tiered_case)(rng)
    save(case)
    report, table = run(case), run(case, "--csv")
    stuck = [name for name in case.schools if not allowed_starts(case, name, "A")]
    try:
        reasons = [] if stuck else true_reasons(case, "A")
        assert report.returncode == table.returncode == (1 if stuck or reasons else 0)
        assert re.findall(r"(\w+) can't start", report.stderr) == stuck
        seen["no plan"] += bool(stuck)
        if stuck or reasons:
            shown = run(case, "--show", "P1")
            assert (shown.returncode, shown.stdout, shown.stderr) == (1, "", report.stderr)
        if reasons:
            assert report.stderr.replace("bells: ", "").splitlines() in reasons
            seen["divided group" if reasons[0][0].startswith("Group") else "too few tiers"] += 1
        elif not stuck:
            check_report(case, report.stdout, table.stdout, seen)
            check_warnings(case, [report, table, run(case, "--show", "A1")], seen)
            check_proposal(case, make_proposal(case, rng), report, table, seen)
    except Exception:
        print(f"seed {seed}: {case}\n{report.stdout}{report.stderr}")
        raise

print(dict(seen))
assert len(seen) == 15 and min(seen.values()) >= 10, "the districts have stopped being awkward"
