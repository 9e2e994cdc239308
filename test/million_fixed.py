#!/usr/bin/env python3
"""Runs the built program, with its real vector instructions, on a million points with a fixed stress.

Each point starts from its answer under one theory: a load, a fixed stress, and a whole stress on other
axes that just reaches the strength at that load. The ordinary stress is what leads from one to the
other, so no solver is needed.
"""
import collections
import math
import os
import random
import subprocess
import time

from helpers import THEORIES, any_rotation, rotated, theory_stresses

# The same points come again and again, in other lanes and among other neighbors.
DISTINCT, POINTS = 49_999, 1_000_000
STRENGTH, LOAD = 250, 1.3
LIMIT = STRENGTH * (1 - 1e-12)
rng = random.Random(1)

Point = collections.namedtuple("Point", "cells theory load share is_failed_unloaded")


def any_principal_stresses(theory, size):
    """Returns three whose stress by that theory is `size`."""
    a, b, c = rng.uniform(1, 2), rng.uniform(-2, 0.5), rng.uniform(-2, 2)
    principal = rng.choice([(a, b, c), (a, 0, 0), (a, -a, 0), (a, a, b), (-a, -a, 0)])
    return [x * size / theory_stresses(*principal)[theory] for x in principal]


def any_point():
    """`load` is where `theory` says it yields, and `share` is how much of the strength it starts at."""
    theory, load = rng.randrange(3), rng.uniform(0.2, 4)
    share = rng.choice([0, rng.random(), rng.random(), 1 - 10 ** -rng.uniform(1, 9), 1.2])
    principal = any_principal_stresses(theory, share * STRENGTH)
    fixed = rotated(principal, any_rotation(rng))
    whole = rotated(any_principal_stresses(theory, LIMIT), any_rotation(rng))
    ordinary = [(end - start) / load for start, end in zip(fixed, whole)]
    is_failed = [used >= LIMIT for used in theory_stresses(*principal)]
    cells = ",".join(map(repr, [*ordinary, 20, *fixed]))
    return Point(cells, theory, 0 if share > 1 else load, share, is_failed)


def check(source, margins, text=None):
    options = f"--strength strength.csv --fixed weld --load {LOAD} --margins {margins} --map maps.svg"
    start = time.monotonic()
    report = subprocess.check_output([os.environ["PROGRAM"], "check", source, *options.split()], input=text)
    print(f"{POINTS:,} points from {source} took {time.monotonic() - start:.2f} s")
    with open(margins) as rows, open("maps.svg") as maps:
        return report.decode(), rows.read(), maps.read()


points = ([any_point() for _ in range(DISTINCT)] * 21)[:POINTS]
columns = ["sxx", "syy", "szz", "sxy", "syz", "szx"]
header = ",".join([*columns, "temperature", *("weld_" + column for column in columns)])
text = "\n".join([header, *(point.cells for point in points), ""]).encode()
with open("points.csv", "wb") as out:
    out.write(text)
with open("strength.csv", "w") as table:
    table.write(f"temperature,strength\n20,{STRENGTH}\n")

report, margins, picture = check("points.csv", "margins.csv")
assert check("-", "piped.csv", text) == (report, margins, picture), "a pipe gives other outputs"

rows = [line.partition(",")[2] for line in margins.splitlines()[1:]]
assert rows == (rows[:DISTINCT] * 21)[:POINTS], "a point's neighbors changed its row"
for row, (cells, theory, load, share, _) in zip(rows[:DISTINCT], points):
    margin, status = row.split(",")[4 + theory :: 3]

    # Margins have nine digits. A stress that starts near the strength may close that gap very
    # slowly, and then its last digit is worth a lot of load.
    error = 1e-8 + 2e-14 * load / abs(1 - share)
    assert math.isclose(float(margin), load / LOAD - 1, abs_tol=error), (cells, row, load)
    assert status == ("failed" if load <= LOAD else "safe"), (cells, row, load)

counts = [f"{sum(point.is_failed_unloaded[k] for point in points):,} by {name}" for k, name in enumerate(THEORIES)]
warning = f"Failed before any load: {', '.join(counts)}."
assert f"\n{warning}\n" in report and f">{warning}<" in picture, (warning, report)
