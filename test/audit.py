#!/usr/bin/env python3
"""Checks the built program's closing statements from outside, and its report against them."""
import csv
import os
import pathlib
import re
import statistics
import subprocess
from decimal import ROUND_DOWN, Decimal

FUTURES = 20_001
PARTS = "client_share percentage_fee hourly_fees client_costs owed_to_other_side already_paid"


def run(case, *options):
    command = [os.environ["PROGRAM"], str(case), "-n", str(FUTURES), *options]
    return subprocess.run(command, check=True, capture_output=True, text=True).stdout


def dollars(amount):
    return f"{'-' if amount < 0 else ''}${abs(amount):,.2f}"


def written_dollars(case, keyword):
    found = re.search(rf"^{keyword} \$([\d,.]+)", case.read_text(), re.MULTILINE)
    return found and Decimal(found[1].replace(",", ""))


def rows_titled(report, title):
    return [line.split()[-2:] for line in report.splitlines() if line.startswith(f"  {title}")]


def both_sides(column, offer, futures):
    average = sum(Decimal(row[column]) for row in futures) / FUTURES
    return [dollars(Decimal(offer[column])), dollars(average)]


def check_worth(report, offer, futures, affordable, count):
    for row in [offer, *futures]:
        bill = -Decimal(row["client_share"]) - Decimal(row["already_paid"])
        hardship = (max(bill - affordable, 0) * (count - 1)).quantize(Decimal("0.01"), ROUND_DOWN)
        assert Decimal(row["hardship"]) == hardship, row
        assert Decimal(row["worth"]) == Decimal(row["keeps"]) - hardship, row

    assert rows_titled(report, "Worth to the client") == [both_sides("worth", offer, futures)]
    error = 1.96 * statistics.stdev(float(row["worth"]) for row in futures) / FUTURES**0.5
    assert f"The sampling error is ${error:,.0f} either way." in report, error


def check_lien(report, rows, free_rows, lien):
    """`free_rows` are those of the same case without its lien."""
    for row, free in zip(rows, free_rows, strict=True):
        paid, recovery, fee = (Decimal(row[part]) for part in ["lien", "recovery", "percentage_fee"])
        assert (row["recovery"], row["percentage_fee"]) == (free["recovery"], free["percentage_fee"])
        assert 0 <= paid <= min(lien, recovery - fee), row
        if recovery - fee - Decimal(free["client_costs"]) >= lien:
            assert Decimal(row["client_share"]) == Decimal(free["client_share"]) - lien, row
            assert paid == lien, row

    [(settling, going_on)] = rows_titled(report, "Lien")
    assert settling == dollars(-Decimal(rows[0]["lien"]))
    average = sum(Decimal(row["lien"]) for row in rows[1:]) / FUTURES
    assert abs(Decimal(re.sub("[$,]", "", going_on)) + average) < Decimal("0.01"), report


def with_lien(case):
    """A copy whose lien is half of the offer, so that some futures won't cover it."""
    copy = pathlib.Path(f"{case.stem}-lien.case")
    copy.write_text(f"lien {dollars(written_dollars(case, 'offer') / 2)}\n{case.read_text()}")
    return copy


project = pathlib.Path(__file__).parent.parent
cases = [*project.glob("examples/*.case"), project / "test/extremes.case"]
assert len(cases) > 1
free_case_of = {with_lien(case): case for case in cases}
for case in [*cases, *free_case_of]:
    listing = run(case, "--csv")
    assert listing == run(case, "--csv", "--plain"), case
    offer, *futures = csv.DictReader(listing.splitlines())
    assert [row["future"] for row in futures] == [str(at + 1) for at in range(FUTURES)]

    lien = written_dollars(case, "lien")
    parts = PARTS.split() + (["lien"] if lien else [])
    for row in [offer, *futures]:
        assert Decimal(row["recovery"]) == sum(Decimal(row[part]) for part in parts), row
        assert row["already_paid"] == offer["already_paid"], row

    # The section on hardship repeats what the client keeps.
    report, count = run(case), written_dollars(case, "an unaffordable dollar counts as")
    kept = both_sides("keeps", offer, futures)
    assert rows_titled(report, "The client keeps") == [kept] * (2 if count else 1), report
    assert ("worth" in offer) == bool(count), case
    if count:
        check_worth(report, offer, futures, written_dollars(case, "can afford to lose"), count)

    assert ("lien" in offer) == bool(lien), case
    if lien:
        free_rows = csv.DictReader(run(free_case_of[case], "--csv").splitlines())
        check_lien(report, [offer, *futures], free_rows, lien)
