#!/usr/bin/env python3
"""Checks the built program's quick paths, with real vector instructions and cores, against its plain ones.

Each part is checked twice. From a file, its numbers are read by columns, and its points are painted
on a guess at the bounds. From a pipe, with each number in quotes, neither happens.
"""
import os
import random
import subprocess

from helpers import EXAMPLES

POINTS = 120_000
STRENGTH = EXAMPLES / "steel.csv"
rng = random.Random(1)

SHAPES = {
    "scattered": lambda i: (9 * rng.random() - 4, 5 * rng.random(), rng.random()),
    "cube": lambda i: (rng.random(), rng.random(), rng.random()),
    "mesh": lambda i: (i % 61, i // 61 % 11, i // 671),
    "one far point": lambda i: (i % 7, i % 5, 30 if i == 77_777 else i % 2),
}
STYLES = ["%.6E", "%.4f", "%.8e", "%.3E"]


def check(source, text=None):
    options = ["--strength", STRENGTH, "--map", "maps.svg", "--margins", "margins.csv"]
    report = subprocess.check_output([os.environ["PROGRAM"], "check", source, *options], input=text)
    with open("maps.svg") as maps, open("margins.csv") as margins:
        return report, maps.read(), margins.read()


def csv(rows):
    header = "node,x,y,z,sxx,syy,szz,sxy,syz,szx,temperature\n"
    return (header + "".join(",".join(row) + "\n" for row in rows)).encode()


for (name, position), style in zip(SHAPES.items(), STYLES, strict=True):
    rows = []
    for i in range(POINTS):
        numbers = [*position(i), *(rng.gauss(0, 60) for _ in range(6)), 520 * rng.random()]
        rows.append([str(i + 1), *(style % number for number in numbers)])

    with open("points.csv", "wb") as points:
        points.write(csv(rows))
    quick = check("points.csv")
    plain = check("-", csv([f'"{cell}"' for cell in row] for row in rows))
    for output, found, expected in zip(["report", "map", "margins"], quick, plain):
        assert found == expected, f"{name}: the {output} differs"

    alone = subprocess.check_output([os.environ["PROGRAM"], "check", "points.csv", "--strength", STRENGTH])
    assert alone == plain[0], f"{name}: the report differs when it's asked for alone"
