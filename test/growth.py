#!/usr/bin/env python3
"""Checks that the time that $PROGRAM takes grows in step with the survey."""
import os
import resource
import subprocess


def village(number, name):
    """A row for one of the villages, which are a kilometer apart, 100 to a row."""
    return f"{name},{number % 100 * 1000},{number // 100 * 1000 + 1}\n"


def many_concentrations(index):
    return village(index // 40, f"Kil{index % 40}" if index // 40 % 4 == 0 else f"Rath{index % 40}")


def one_wide_concentration(index):
    return village(index // 40, f"Kil{index % 40}" if index // 40 % 100 < 25 else f"Rath{index % 40}")


def many_names_in_one_hexagon(index):
    return village(index % 2, f"Kil{index}" if index % 2 == 0 else f"Rath{index}")


def many_repeats(index):
    return village(index % 2, "Kilmore" if index % 2 == 0 else "Rath")


def seconds(row_at, names, width, kinds, second_forms):
    """Processor time, which a busy machine hardly changes."""
    with open("survey.csv", "w") as survey:
        survey.write("type,irish,name,easting,northing\n")
        for index in range(names):
            survey.write(f"{index % (kinds or 1)},Baile {index},{row_at(index)}")
    command = [os.environ["PROGRAM"], "survey.csv", "elements.txt", "--width", str(width)]
    if kinds:
        command += ["--kind", "type"]
    if second_forms:
        command += ["--also", "irish"]
    before = resource.getrusage(resource.RUSAGE_CHILDREN)
    subprocess.run(command, stdout=subprocess.DEVNULL, check=True)
    after = resource.getrusage(resource.RUSAGE_CHILDREN)
    return after.ru_utime + after.ru_stime - before.ru_utime - before.ru_stime


with open("elements.txt", "w") as elements:
    elements.write("church: kil-\n")

# For 16 times the names, time that grew with their square would be 256 times as long.
for row_at, *options in [
    (one_wide_concentration, 1200, None, False),
    (many_names_in_one_hexagon, 300, None, False),
    (many_concentrations, 300, None, False),
    (many_repeats, 300, None, False),
    (many_concentrations, 300, 3, False),
    (many_concentrations, 300, 300_007, False),
    (many_concentrations, 300, None, True),
    (many_repeats, 300, None, True),
]:
    small, large = seconds(row_at, 40_000, *options), seconds(row_at, 640_000, *options)
    assert large < 64 * small, f"{row_at.__name__}: {small:.2f} s grew to {large:.2f} s"
