# What the scripts share: times, a district's files, and running the built program.
import csv
import os
import subprocess

SCHOOL_COLUMNS = "school level students start day_length earliest_start latest_start".split()


def clock(minutes):
    return f"{minutes // 60}:{minutes % 60:02}"


def minutes(text):
    hours, rest = text.split(":")
    return int(hours) * 60 + int(rest)


# Returns the rows of one of a district's files, each as a dict.
def read(folder, name):
    with open(os.path.join(folder, f"{name}.csv")) as file:
        return list(csv.DictReader(file))


def write(folder, name, columns, rows):
    with open(os.path.join(folder, f"{name}.csv"), "w", newline="") as file:
        csv.writer(file, lineterminator="\n").writerows([columns, *rows])


# Each row is a tuple. Those of `schools` have SCHOOL_COLUMNS, and then `more_columns`.
def write_district(folder, schools, routes, travel, more_columns=()):
    os.makedirs(folder, exist_ok=True)
    write(folder, "schools", [*SCHOOL_COLUMNS, *more_columns], schools)
    write(folder, "routes", ["route", "school", "period", "minutes"], routes)
    write(folder, "travel", ["from", "to", "minutes"], travel)


# Saves the rows that `read` returned, after they've been changed.
def rewrite_schools(folder, schools):
    write(folder, "schools", list(schools[0]), [school.values() for school in schools])


def run_program(folder, options, **settings):
    command = [os.environ["PROGRAM"], folder, *options.split()]
    return subprocess.run(command, capture_output=True, text=True, **settings)


# Returns what the program prints, in a run that has to succeed.
def output_of(folder, options, timeout=None):
    return run_program(folder, options, check=True, timeout=timeout).stdout
