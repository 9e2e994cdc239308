#!/usr/bin/env python3
"""Checks that the built program never saves over a file that the same run uses, however it's reached."""
import itertools
import os
import pathlib
import tempfile

from helpers import EXAMPLES, run_shell

POINTS = (EXAMPLES / "textbook.csv").read_bytes()
STEEL = (EXAMPLES / "steel.csv").read_bytes()

# Each of these leads to the file "used".
NAMES = ["used", "./used", "folder/../used", '"$PWD/used"', "link", "hard"]
STREAMS = ["/dev/stdin < used", "/dev/fd/3 3< used"]


def contents(folder):
    files = [path for path in folder.iterdir() if path.is_file() and not path.is_symlink()]
    return {path.name: path.read_bytes() for path in files}


def run(command, used):
    """Runs a shell command in a new folder. Returns its exit code, and the files that it changed."""
    with tempfile.TemporaryDirectory(dir=".") as name:
        folder = pathlib.Path(name)
        (folder / "points").write_bytes(POINTS)
        (folder / "steel").write_bytes(STEEL)
        (folder / "folder").mkdir()
        (folder / "link").symlink_to("used")
        (folder / "used").write_bytes(used)
        os.link(folder / "used", folder / "hard")

        before = contents(folder)
        code = run_shell(command, cwd=folder, capture_output=True).returncode
        after = contents(folder)
        return code, sorted(name for name in before | after if before.get(name) != after.get(name))


def expect(command, used, expected):
    found = run(command, used)
    assert found == expected, f"{command}: expected {expected}, but got {found}"


# Each is a command with a gap for its output, and what it reads from "used".
READERS = [
    *((f"check {points} --strength steel %s", POINTS) for points in NAMES + STREAMS),
    *((f"check points --strength {steel} %s", STEEL) for steel in NAMES + STREAMS),
    *((f"check - --strength steel %s < {points}", POINTS) for points in NAMES),
    ("check - --strength steel %s <> used", POINTS),
    ("{ read -r title; check - --strength steel %s; } < used", b"A title\n" + POINTS),
]

for (command, used), option in itertools.product(READERS, ["--margins", "--map"]):
    expect(command % f"{option} new", used, (0, ["new"]))
    for output in NAMES:
        expect(command % f"{option} {output}", used, (2, []))

# Standard input only counts if it's read.
expect("check points --strength steel --margins used < used", b"old", (0, ["used"]))

# Two outputs can't share a file, whether or not it exists yet.
for margins, maps in itertools.product(NAMES, NAMES):
    command = f"check points --strength steel --margins {margins} --map {maps}"
    expect(command, b"old", (2, []))
    if {margins, maps}.isdisjoint(["link", "hard"]):
        expect(command.replace("used", "new"), b"old", (2, []))

expect("check points --strength steel --margins new --map new.svg", b"old", (0, ["new", "new.svg"]))

# A link to a missing file only turns out to be the other output once the margins are saved.
for outputs in ["--margins new --map ahead", "--margins ahead --map new"]:
    expect(f"ln -s new ahead; check points --strength steel {outputs}", b"old", (2, ["new"]))

# Pipes are fine, as inputs and as outputs.
expect("cat points | check /dev/stdin --strength steel --margins new", b"old", (0, ["new"]))
expect("check points --strength steel --margins /dev/fd/3 --map /dev/fd/4 3>&1 4>&2", b"old", (0, []))
expect("check points --strength steel --margins /dev/fd/3 --map new 3>&1", b"old", (0, ["new"]))
