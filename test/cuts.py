#!/usr/bin/env python3
"""Checks that the built program refuses or warns of a cut-off input, however that reaches it."""
import itertools
import os
import pathlib
import subprocess
import xml.etree.ElementTree

from helpers import EXAMPLES, run_shell

STEEL = (EXAMPLES / "steel.csv").read_bytes()
POINTS = subprocess.check_output([os.environ["PROGRAM"], "sample", "--points", "40000"])

POINTS_WARNING = "The points don't end with a line break, so they may be cut off.\n"
STRENGTH_WARNING = "The strength data doesn't end with a line break, so it may be cut off.\n"

# Each of these reads the file "cut".
POINT_READERS = [
    "check cut --strength steel",
    "check - --strength steel < cut",
    "check - --strength steel <> cut",
    "cat cut | check - --strength steel",
    "cat cut | check /dev/stdin --strength steel",
    "cat cut > pipe & check pipe --strength steel",
]
STRENGTH_READERS = [
    "check points --strength cut",
    "cat cut | check points --strength /dev/stdin",
    "cat cut > pipe & check points --strength pipe",
]


def run(command, text, options=""):
    pathlib.Path("cut").write_bytes(text)
    done = run_shell(command, options, capture_output=True, text=True)
    return done.returncode, done.stdout


def expect_warning(command, text, warning, options=""):
    code, report = run(command, text, options)
    where = f"{command} {options}, with {len(text)} bytes"
    assert code == 0, where
    assert report.count("cut off") == report.count(warning) == (not text.endswith(b"\n")), where
    if "--map" in options:
        drawn = [f"{line}\n" for line in xml.etree.ElementTree.parse("map").getroot().itertext()]
        assert drawn.count(warning) == report.count(warning), where


pathlib.Path("steel").write_bytes(STEEL)
pathlib.Path("points").write_bytes(POINTS)
os.mkfifo("pipe")

# A crash leaves whole blocks. A line is only refused if its last cell is missing or empty.
cells = POINTS[: POINTS.index(b"\n")].count(b",") + 1
for size, command in zip(range(4096, len(POINTS), 4096), itertools.cycle(POINT_READERS)):
    text = POINTS[:size]
    last = text.rpartition(b"\n")[2]
    if last and (last.count(b",") + 1 < cells or last.endswith(b",")):
        assert run(command, text) == (2, ""), f"{command}, with {size} bytes"
    else:
        expect_warning(command, text, POINTS_WARNING)

# Margins that go to a device need a second reading, and a long last line has pieces of its own.
ENDINGS = [b"", b"\n", b"\r", b"\r\n", b"\n ", b"\n# " + b"-" * 5_000_000]
OPTIONS = ["", "--margins out --map map", "--margins /dev/null"]
for command, ending, options in itertools.product(POINT_READERS, ENDINGS, OPTIONS):
    expect_warning(command, POINTS.rstrip() + ending, POINTS_WARNING, options)

for command, ending, options in itertools.product(STRENGTH_READERS, ENDINGS, OPTIONS):
    expect_warning(command, STEEL.rstrip() + ending, STRENGTH_WARNING, options)
