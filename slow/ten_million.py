#!/usr/bin/env python3
"""Times the built program, $PROGRAM, on three parts of ten million points each.

Run it in an empty folder with 5 GB free. It needs GNU time, to measure memory.
"""
import math
import os
import random
import statistics
import subprocess
import time

POINTS = 10_000_000
PROGRAM = os.environ["PROGRAM"]


def write_solid():
    """A bent bar with scattered nodes, as a simulator exports it."""
    rng = random.Random(1)
    with open("solid.csv", "w") as out:
        out.write("node,x,y,z,sxx,syy,szz,sxy,syz,szx,temperature\n")
        line = "%d" + ",%.6E" * 10 + "\n"
        for node in range(1, POINTS + 1):
            x, y, z = 200 * rng.random() - 100, 80 * rng.random() - 40, 37.5 * rng.random()
            normal = (0.0325 * (100 - x) * y, 40 * math.sin(x / 20), 30 * math.cos(z / 10))
            shear = (60 - y * y / 28, 25 * math.sin(y / 10), 35 * math.cos(x / 25))
            temperature = 20 + 560 * math.exp(-((x - 100) ** 2 + (y - 40) ** 2 + z * z) / 9000)
            out.write(line % (node, x, y, z, *normal, *shear, temperature))


def write_welded():
    """The plate, with a fixed stress along a weld across it."""
    columns = ["sxx", "syy", "szz", "sxy", "syz", "szx"]
    with open("plate.csv") as plate, open("welded.csv", "w") as out:
        out.write(next(plate).rstrip() + "".join(f",weld_{column}" for column in columns) + "\n")
        for line in plate:
            x = float(line.partition(",")[0]) - 2
            along = 120 * (1 - x * x) * math.exp(-x * x / 2)
            out.write(f"{line.rstrip()},{along / 4:.4f},{along:.4f},0,0,{along / 8:.4f},0\n")


def measure(arguments):
    """Returns the seconds and the megabytes that a run takes."""
    if os.path.exists("margins.csv"):
        os.remove("margins.csv")
    os.sync()
    start = time.monotonic()
    report = subprocess.check_output(["time", "-f", "%M", "-o", "peak", PROGRAM, *arguments])
    seconds = time.monotonic() - start
    assert report.startswith(b"10,000,000 points"), report
    with open("peak") as peak:
        return seconds, int(peak.read()) / 1024


with open("strength.csv", "w") as table:
    table.write("temperature,strength\n")
    table.writelines(f"{20 + 25 * i},{250 - i * i / 3:.1f}\n" for i in range(20))
with open("plate.csv", "w") as plate:
    subprocess.check_call([PROGRAM, "sample", "--points", str(POINTS)], stdout=plate)
write_solid()
write_welded()

for part in ["plate.csv", "solid.csv", "welded.csv --fixed weld"]:
    for outputs in ["", "--map maps.svg", "--map maps.svg --margins margins.csv"]:
        runs = [measure(f"check {part} --strength strength.csv {outputs}".split()) for _ in range(7)]
        seconds, megabytes = map(statistics.median, zip(*runs))
        print(f"{part:23} {outputs:37} {seconds:6.3f} s {megabytes:5.0f} MB")
