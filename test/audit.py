#!/usr/bin/env python3
"""Checks the built program's closing statements from outside, and its report against them."""
import csv
import os
import pathlib
import subprocess
from decimal import Decimal

FUTURES = 20_001
PARTS = "client_share percentage_fee hourly_fees client_costs owed_to_other_side already_paid"


def run(case, *options):
    command = [os.environ["PROGRAM"], str(case), "-n", str(FUTURES), *options]
    return subprocess.run(command, check=True, capture_output=True, text=True).stdout


def dollars(amount):
    return f"{'-' if amount < 0 else ''}${abs(amount):,.2f}"


project = pathlib.Path(__file__).parent.parent
cases = [*project.glob("examples/*.case"), project / "test/extremes.case"]
assert len(cases) > 1
for case in cases:
    listing = run(case, "--csv")
    assert listing == run(case, "--csv", "--plain"), case
    offer, *futures = csv.DictReader(listing.splitlines())
    assert [row["future"] for row in futures] == [str(at + 1) for at in range(FUTURES)]

    for row in [offer, *futures]:
        assert Decimal(row["recovery"]) == sum(Decimal(row[part]) for part in PARTS.split()), row
        assert row["already_paid"] == offer["already_paid"], row

    average = sum(Decimal(row["keeps"]) for row in futures) / FUTURES
    [line] = [line for line in run(case).splitlines() if line.startswith("  The client keeps")]
    assert line.split()[-2:] == [dollars(Decimal(offer["keeps"])), dollars(average)], line
