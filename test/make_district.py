# Makes up a district: make_district.py FOLDER SCHOOLS ROUTES_PER_SCHOOL [SEED]
import math
import random
import sys

from common import write_district

KINDS = [
    # level, routes against the average, students a bus, today's starts, day, range, route minutes
    ("high", 1.5, 110, ["7:20", "7:30"], "7:00", "7:15", "9:00", (25, 40)),
    ("elementary", 0.8, 90, ["8:15", "8:30", "8:45"], "6:30", "7:30", "9:15", (18, 32)),
    ("middle", 1.2, 100, ["7:45", "8:00"], "6:50", "7:20", "9:00", (22, 38)),
    ("elementary", 0.8, 90, ["8:15", "8:30", "8:45"], "6:30", "7:30", "9:15", (18, 32)),
    ("elementary", 0.8, 90, ["8:00", "8:20", "8:40"], "6:20", "7:30", "9:15", (18, 32)),
]


def make_district(folder, school_count, routes_per_school, seed=1):
    rng = random.Random(seed)
    width = 7 * math.sqrt(school_count)  # Distances are in minutes of driving.
    schools, routes, school_places, far_ends = [], [], [], []
    for index in range(school_count):
        level, share, riders, starts, day, earliest, latest, minutes = KINDS[index % len(KINDS)]
        name = f"School {index + 1}"
        count = max(1, round(routes_per_school * share * rng.uniform(0.7, 1.3)))
        students = count * riders + rng.randrange(50)
        schools.append((name, level, students, rng.choice(starts), day, earliest, latest))
        x, y = rng.uniform(0, width), rng.uniform(0, width)
        school_places.append((name, (x, y)))
        for number in range(count):
            route = f"{index + 1}.{number + 1}"
            length = rng.randint(*minutes)
            routes.append((f"{route}-am", name, "morning", length))
            routes.append((f"{route}-pm", name, "afternoon", length + rng.randint(0, 6)))
            far_ends.append((route, (x + rng.uniform(-7, 7), y + rng.uniform(-7, 7))))

    travel = []
    for school, here in school_places:
        for route, there in far_ends:
            minutes = 3 + round(math.dist(here, there))
            travel += [(school, f"{route}-am", minutes), (f"{route}-pm", school, minutes)]

    write_district(folder, schools, routes, travel)


if __name__ == "__main__":
    make_district(sys.argv[1], *map(int, sys.argv[2:]))
