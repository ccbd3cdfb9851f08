#!/usr/bin/env python3
"""Runs the commands with each way that standard output and standard error can fail.

An update's exit code has to say what happened to the table, whatever became of its output.
"""
import itertools
import os
import signal
import struct
import subprocess
from pathlib import Path

PROGRAM = os.environ["PROGRAM"]
TABLE = Path("door.tab")
STREAMS = ["working", "full", "closed", "unread"]

# Each has a command, its changes and its exit code, for a table that's full with tags 1 and 2.
UPDATES = [
    ("tidy door.tab --pause 0s", "", 0),
    ("update door.tab - --pause 0s", "remove 1\nremove 9\nchange 2 08:00-20:00\n", 0),
    ("update door.tab - --pause 0s", "change 2 08:00-20:00\nadd 3 07:00-22:00\n", 1),
    ("update door.tab - --pause 0s", "remove 1\nchange 9 08:00-20:00\n", 2),
    ("reconcile door.tab - --pause 0s", "2 08:00-20:00\n5 07:00-22:00\nend\n", 0),
    ("reconcile door.tab - --pause 0s", "2 08:00-20:00\n3 07:00-22:00\n5 07:00-22:00\nend\n", 1),
    ("reconcile door.tab - --max-removals 1", "end\n", 2),
]

# A record for the first slot. Tag 5's search starts at the last one, which is empty, so each update
# has a line to print before it writes.
STRANDED = struct.pack(">B3xHHQ", 1, 360, 1320, 5)

# These do nothing but print, so they have to fail if they can't.
READERS = ["show door.tab", "find door.tab 1", "tidy door.tab --dry-run", "reconcile door.tab r -n"]
READER_CODES = {"working": 0, "full": 101, "closed": 101, "unread": -signal.SIGPIPE}


def connect(number, stream):
    if stream == "closed":
        os.close(number)
    elif stream == "unread":
        reader, writer = os.pipe()
        os.close(reader)
        os.dup2(writer, number)
    else:
        os.dup2(os.open("/dev/full" if stream == "full" else os.devnull, os.O_WRONLY), number)


def run(command, changes="", out="working", err="working"):
    """Returns the exit code."""
    return subprocess.run(
        [PROGRAM, *command.split()],
        input=changes.encode(),
        preexec_fn=lambda: (connect(1, out), connect(2, err)),
    ).returncode


def main():
    assert run("create door.tab --slots 4") == 0
    assert run("update door.tab -", "add 1 07:00-22:00\nadd 2 07:00-22:00\n") == 0
    before = bytearray(TABLE.read_bytes())
    before[16:32] = STRANDED
    TABLE.write_bytes(before)
    Path("r").write_text("end\n")

    for command, out, err in itertools.product(READERS, STREAMS, STREAMS):
        code = run(command, out=out, err=err)
        assert code == READER_CODES[out], f"{command}: {out} output, {err} errors: exit code {code}"

    for command, changes, expected in UPDATES:
        tables = set()
        for out, err in itertools.product(STREAMS, STREAMS):
            TABLE.write_bytes(before)
            code = run(command, changes, out, err)
            assert code == expected, f"{command}: {out} output, {err} errors: exit code {code}"
            tables.add(TABLE.read_bytes())
        assert len(tables) == 1, f"{command}: the table depends on the output"


main()
