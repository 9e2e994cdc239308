#!/usr/bin/env python3
"""Checks that matching units change no output for a million points, however those reach the built
program, and that other units give none."""
import itertools
import os
import pathlib
import subprocess

from helpers import EXAMPLES, run_shell

STEEL = (EXAMPLES / "steel.csv").read_bytes()
POINTS = subprocess.check_output([os.environ["PROGRAM"], "sample"])

READERS = [
    "check points",
    "check - < points",
    "cat points | check -",
    "cat points > pipe & check pipe",
    # The header, the units and the first points come a byte at a time.
    "{ dd bs=1 count=300 2> /dev/null; cat; } < points | check -",
]

# Margins that go to standard output need a second reading.
MARGINS = ["saved", "/dev/stdout"]


def with_units(text, stress, degrees):
    header = next(line for line in text.splitlines(keepends=True) if not line.startswith(b"# "))
    others = {b"x": "mm", b"y": "mm", b"z": "", b"temperature": degrees}
    units = ",".join(others.get(name, stress) for name in header.strip().split(b","))
    return text.replace(header, header + units.encode() + b"\n", 1)


def run(reader, margins):
    """Returns the exit code, what's printed to each stream, and the files that are saved."""
    options = f"--strength steel --map map --margins {margins}"
    done = run_shell(reader, options, capture_output=True)
    saved = {}
    for path in filter(pathlib.Path.exists, map(pathlib.Path, ["saved", "map"])):
        saved[path.name] = path.read_bytes()
        path.unlink()
    return done.returncode, done.stdout, done.stderr, saved


os.mkfifo("pipe")
pathlib.Path("points").write_bytes(POINTS)
pathlib.Path("steel").write_bytes(STEEL)
without = {margins: run(READERS[0], margins) for margins in MARGINS}
assert all(outputs[0] == 0 for outputs in without.values())

pathlib.Path("points").write_bytes(with_units(POINTS, "[MPa]", "[°C]"))
pathlib.Path("steel").write_bytes(with_units(STEEL, "MPa", "°C"))
for reader, margins in itertools.product(READERS, MARGINS):
    assert run(reader, margins) == without[margins], (reader, margins)

pathlib.Path("steel").write_bytes(with_units(STEEL, "MPa", "K"))
for reader, margins in itertools.product(READERS, MARGINS):
    code, printed, message, saved = run(reader, margins)
    assert (code, printed, saved) == (2, b"", {}), (reader, margins)
    assert "in °C, " in message.decode() and "in K, " in message.decode(), message
