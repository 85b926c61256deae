#!/usr/bin/env python3
"""Compares the built program's fast and plain output on generated cases that are close calls.

These have enough futures for the sieve and for several rounds of the survey, which the tests in
src/ only reach on a few fixed cases. Give a first seed and a count to try others.
"""
import os
import random
import re
import subprocess
import sys


def any_range(rng, any_number, write):
    low, likely, high = (write(number) for number in sorted(any_number() for _ in range(3)))
    return rng.choice([low, f"{low} to {high}", f"{low} to {high}, likely {likely}"])


def any_percent(rng):
    return rng.choice(["0%", "100%", "33 1/3%", "0.01%", "12.5%", *[f"{rng.randrange(100)}%"] * 5])


def any_step(rng, scale):
    def dollars(most):
        return any_range(rng, lambda: rng.randrange(most + 1), lambda cents: f"${cents / 100:.2f}")

    return rng.choice([
        f"award {dollars(scale)}",
        f"award {dollars(scale)}",
        f"costs {dollars(scale // 3)}",
        f"owe {dollars(scale // 5)}",
        f"months {any_range(rng, lambda: rng.randrange(rng.choice([30, 300])), str)}",
        f"keep {any_percent(rng)}",
        f"cap ${scale // 150}",
        f"fee {any_percent(rng)}",
    ])


def any_case(rng):
    """Everything but the offer."""
    scale = rng.choice([300, 10**5, 10**7, 10**10])
    lines = [
        f"fee {rng.choice(['0%', '33 1/3%', '40%'])}",
        f"fee is taken {rng.choice(['before', 'after'])} costs",
        f"uncovered costs fall on the {rng.choice(['client', 'lawyer'])}",
        f"already paid ${rng.randrange(scale) // 1000}",
        f"already advanced ${rng.randrange(scale) // 500}",
        f"can afford to lose ${rng.randrange(scale) // 500}",
        f"waiting costs {rng.choice(['0%', '5%', any_percent(rng)])} a year",
    ]
    count = rng.randint(1, 4)
    for stage in range(count):
        def condition():
            return f"if {rng.choice(['', 'not '])}s{rng.randint(0, stage)}: "

        lines += [f"stage s{stage}", f"chance {any_percent(rng)}", f"if yes: award ${scale // 100}"]
        for _ in range(rng.randint(1, 4)):
            lines.append(rng.choice(["", condition()]) + any_step(rng, scale))
        later = rng.randint(stage + 1, count)
        lines.append(condition() + (f"go to s{later}" if later < count else "end"))
    return "\n".join(lines) + "\n"


def any_accepted_case(rng):
    """Ways out that are drawn at random can cut a stage off. Such a case is refused."""
    while True:
        terms = any_case(rng)
        command = [os.environ["PROGRAM"], "-", "-n", "2", "--csv"]
        done = subprocess.run(command, input="offer $1\n" + terms, capture_output=True, text=True)
        if "the case never reaches this stage" not in done.stderr:
            return terms


def run(case, *options):
    command = [os.environ["PROGRAM"], "-", *options]
    done = subprocess.run(command, input=case, capture_output=True, text=True)
    assert done.returncode == 0, f"{options}: {done.stderr}\n{case}"
    return done.stdout


def compare_close_call(rng, terms, options, break_even):
    """`break_even` finds the offer to come close to. Returns whether any reversal was listed."""
    even = re.search(rf"{break_even}\$([\d,]+)", run("offer $1\n" + terms, *options))
    offer = int(even[1].replace(",", "")) * rng.choice([80, 97, 100, 103]) if even else 100
    case = f"offer ${min(offer, 10**12) / 100:.2f}\n{terms}"

    report = run(case, *options)
    assert report == run(case, *options, "--plain"), f"{options}\n{case}"
    assert run(case, *options, "--csv") == run(case, *options, "--csv", "--plain"), case
    return "Any one of these changes" in report


first, count = map(int, sys.argv[1:]) if sys.argv[1:] else (0, 60)
reversed_in_money = reversed_by_worth = reversed_with_lien = 0
for seed in range(first, first + count):
    rng = random.Random(seed)
    terms = any_accepted_case(rng)
    options = ["-n", str(rng.choice([700, 4097, 26_000])), "--seed", str(seed)]
    reversed_in_money += compare_close_call(rng, terms, options, "break-even offer +")

    hardship = f"an unaffordable dollar counts as ${rng.choice(['1', '1.01', '2.37', '3', '10'])}\n"
    reversed_by_worth += compare_close_call(rng, hardship + terms, options, "break-even offer is ")

    # The recoveries may cover this always, sometimes or never.
    award = int(re.search(r"award \$(\d+)", terms)[1])
    lien = f"lien ${rng.randrange(award * rng.choice([10, 50, 150])) / 100:.2f}\n"
    more, break_even = rng.choice([("", "break-even offer +"), (hardship, "break-even offer is ")])
    reversed_with_lien += compare_close_call(rng, lien + more + terms, options, break_even)

assert min(reversed_in_money, reversed_by_worth, reversed_with_lien) > count / 2
