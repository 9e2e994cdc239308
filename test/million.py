#!/usr/bin/env python3
"""Runs the built program, with its real vector instructions, on a million points.

Each point starts as three principal stresses, so its margins are known without any solver. The
program only sees it from randomly turned axes.
"""
import math
import os
import random
import subprocess
import time
import xml.etree.ElementTree

from helpers import THEORIES, any_rotation, rotated, theory_stresses

POINTS = 1_000_000


def strength_at(temperature):
    return None if temperature > 500 else min(300, 350 - temperature / 2)


def any_principal_stresses(rng):
    a, b, c = (rng.gauss(0, 120) for _ in range(3))
    near = a + c * 10.0 ** -rng.randrange(17)
    return rng.choice([(a, b, c), (a, 0, 0), (a, -a, 0), (a, near, b), (a, near, a)])


def write_points():
    """Returns, for each point, the share of its strength that each theory says is used."""
    rng = random.Random(1)
    rotations = [any_rotation(rng) for _ in range(1000)]
    expected = []
    with open("points.csv", "w") as out:
        out.write("x,y,z,sxx,syy,szz,sxy,syz,szx,temperature\n")
        for i in range(POINTS):
            principal = any_principal_stresses(rng)
            stress = rotated(principal, rng.choice(rotations))
            temperature = rng.randrange(-50, 550)
            cells = [i % 100, i // 100 % 100, i // 10_000, *stress, temperature]
            out.write(",".join(map(repr, cells)) + "\n")

            strength = strength_at(temperature)
            expected.append(strength and [used / strength for used in theory_stresses(*principal)])
    return expected


def check_margins(expected):
    with open("margins.csv") as lines:
        next(lines)
        for number, (line, shares) in enumerate(zip(lines, expected, strict=True), 1):
            cells = line.rstrip().split(",")
            assert cells[0] == str(number), line
            if shares is None:
                assert cells[7:] == [""] * 4 + ["unknown"] * 3, line
                continue
            for share, margin, status in zip(shares, cells[8:11], cells[11:], strict=True):
                # Margins are printed to 9 digits.
                found = 1 / (1 + float(margin))
                assert math.isclose(found, share, rel_tol=2e-8, abs_tol=1e-12), (line, shares)
                assert status == ("failed" if share >= 1 else "safe"), (line, shares)


def check_report(report, expected):
    for k, theory in enumerate(THEORIES):
        row = next(line for line in report.splitlines() if line.startswith(theory + " ("))
        load, _, *counts = row.replace(",", "").split()[-5:]
        shares = [point[k] for point in expected if point]
        failed = sum(share >= 1 for share in shares)
        assert [int(n) for n in counts] == [len(shares) - failed, failed, POINTS - len(shares)], row
        assert 1 <= float(load) * max(shares) <= 1.00001, row


with open("strength.csv", "w") as table:
    table.write("temperature,strength\n0,300\n100,300\n500,100\n")
answers = write_points()
options = "check points.csv --strength strength.csv --margins margins.csv --map maps.svg"
start = time.monotonic()
printed = subprocess.check_output([os.environ["PROGRAM"], *options.split()], text=True)
print(f"{POINTS:,} points took {time.monotonic() - start:.2f} s")
check_margins(answers)
check_report(printed, answers)
xml.etree.ElementTree.parse("maps.svg")
