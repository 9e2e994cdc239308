#!/usr/bin/env python3
"""Checks where the built program's report goes, wherever its outputs and standard output lead."""
import itertools
import os
import pathlib
import pty
import socket
import subprocess
import tempfile

from helpers import EXAMPLES, run_shell

INPUTS = f'"{EXAMPLES}/textbook.csv" --strength "{EXAMPLES}/steel.csv"'
NOTE_EXIT = 'echo "exit $?" >> exits'


def run(command, stdout=subprocess.PIPE):
    """Runs a shell command in a new folder. Returns its two streams, and the files that it leaves."""
    with tempfile.TemporaryDirectory(dir=".") as name:
        folder = pathlib.Path(name)
        (folder / "link").symlink_to("f")
        (folder / "to_output").symlink_to("/dev/stdout")
        os.mkfifo(folder / "pipe")
        done = run_shell(f"{command}; wait", INPUTS, NOTE_EXIT, cwd=folder, stdout=stdout, stderr=subprocess.PIPE)
        files = [path for path in folder.iterdir() if not path.is_symlink() and path.is_file()]
        return done.stdout, done.stderr, {path.name: path.read_bytes() for path in files}


def expect(command, stdout=b"", stderr=b"", **files):
    found = run(command)
    assert found == (stdout, stderr, files), f"{command}: {found}"


REPORT, _, SAVED = run("check --margins margins --map map")
assert REPORT.startswith(b"6 points") and sorted(SAVED) == ["map", "margins"]

# Each of these leads to standard output.
STREAMS = ["/dev/stdout", "/dev/fd/1", "/proc/self/fd/1", "to_output", "/dev/fd/3"]

for (kind, other), has_both in itertools.product(itertools.permutations(SAVED), [False, True]):
    output = SAVED[kind]
    check = f"check --{other} other --{kind}" if has_both else f"check --{kind}"
    rest = {"other": SAVED[other]} if has_both else {}

    for name in STREAMS:
        expect(f"{check} {name} 3>&1", output, REPORT, **rest)
        expect(f"{check} {name} 3>&1 2>&1", output + REPORT, **rest)

    for name, redirect in itertools.product(STREAMS + ["f", "./f", '"$PWD/f"', "link"], [">", ">>"]):
        expect(f"{check} {name} {redirect} f 3>&1", stderr=REPORT, f=output, **rest)

    expect(f"cat pipe & {check} pipe > pipe", output, REPORT, **rest)

    # Saving replaces the file under its own name and not under a hard link's, and says so.
    linked = f": > f; ln f hard; {check} hard"
    _, notice, _ = run(linked)
    expect(f"{linked} > f", stderr=notice + REPORT, f=b"", hard=output, **rest)

    # Some programs give their children a socket in place of a pipe.
    ours, theirs = socket.socketpair()
    with ours, ours.makefile("rb") as received:
        with theirs:
            assert run(f"{check} /dev/stdout", theirs) == (None, REPORT, rest)
        assert received.read() == output

    # Otherwise the report stays on standard output.
    expect(f"{check} f", REPORT, f=output, **rest)
    expect(f"echo old > f; {check} f > g", f=output, g=REPORT, **rest)
    expect(f"cat pipe > f & {check} pipe", REPORT, f=output, **rest)
    expect(f"{check} /dev/stderr", REPORT, output, **rest)
    expect(f"{check} /dev/null", REPORT, **rest)
    for name in ["/dev/null", "/dev/stdout"]:
        expect(f"{check} {name} > /dev/null", **rest)

    # A report that can't be written is an error, on either stream.
    expect(f"{check} /dev/stdout 2> /dev/full", output, exits=b"exit 3\n", **rest)

# A terminal shows both.
ours, theirs = pty.openpty()
assert run("check --margins /dev/stdout", theirs) == (None, b"", {})
shown = (SAVED["margins"] + REPORT).replace(b"\n", b"\r\n")
assert os.fdopen(ours, "rb").read(len(shown)) == shown
