#!/usr/bin/env python3
"""Times the built program on cases whose ways out are hard to see past."""
import itertools
import os
import resource
import subprocess


def read(case):
    """Returns what the program complained of, and the seconds of CPU that it took."""
    before = resource.getrusage(resource.RUSAGE_CHILDREN).ru_utime
    command = [os.environ["PROGRAM"], "-", "--csv", "-n", "2"]
    done = subprocess.run(command, input=case, capture_output=True, text=True, timeout=120)
    assert done.returncode == (1 if done.stderr else 0), done
    return done.stderr, resource.getrusage(resource.RUSAGE_CHILDREN).ru_utime - before


def write_case(issues, ways_out):
    """Each way out has a stage of its own."""
    lines = ["offer $1", "fee 0%"]
    for issue in issues:
        lines += [f"issue {issue}", "chance 50%"]
    for at, tests in enumerate(ways_out):
        lines += [f"stage motion {at}", f"if {' and '.join(tests)}: end"]
    return "\n".join([*lines, "stage trial", "award $5\n"])


def defenses(count):
    issues = [f"{kind} {n}" for n in range(count) for kind in ["defense", "evidence"]]
    ways_out = [["not in time"], *zip(issues[::2], issues[1::2]), ["insured", "in time"]]
    return write_case(["insured", "in time", *issues], ways_out)


def too_few_seats(seats):
    """To reach the trial, each juror needs a seat of her own, and there's one too few."""
    chairs = [[f"juror {n} in seat {seat}" for seat in range(seats)] for n in range(seats + 1)]
    standing = [[f"not {chair}" for chair in juror] for juror in chairs]
    sharing = [pair for seat in zip(*chairs) for pair in itertools.combinations(seat, 2)]
    return write_case(itertools.chain(*chairs), standing + sharing)


for count in [60, 300]:
    mistake, seconds = read(defenses(count))
    assert mistake == "" and seconds < 1, (count, mistake, seconds)

mistake, _ = read(too_few_seats(6))
assert mistake.endswith(": the case never reaches this stage\n"), mistake

for seats in [12, 30]:
    case = too_few_seats(seats)
    mistake, seconds = read(case)
    assert "too tangled" in mistake and seconds < 10, (seats, mistake, seconds)
    assert case.splitlines()[int(mistake.split(":")[2]) - 1].startswith("stage "), mistake
