#!/usr/bin/env python3
"""Tidies a table with more stranded tags than a pipe has room to name, and reads the names late.

The table has to wait for them, since a kill would lose any that the program still held.
"""
import os
import struct
import subprocess
from pathlib import Path

from late_reader import read_late

PROGRAM = os.environ["PROGRAM"]
TABLE = Path("door.tab")
SLOTS = 100_000


def damaged_table():
    """Returns a table in which every other slot is stranded, and the lines that name them."""
    slots, lines, tag = [bytes(16)] * SLOTS, [], 0
    for at in range(0, SLOTS, 2):
        tag += 1
        while ((tag * 0x9E3779B97F4A7C15 % 2**64) >> 32) % SLOTS == at:
            tag += 1
        slots[at] = struct.pack(">B3xHHQ", 1, 360, 1320, tag)
        lines.append(f"doortable: {tag:08x} 06:00-22:00 was stranded\n")
    return b"DOORTAB1" + struct.pack(">I4x", SLOTS) + b"".join(slots), "".join(lines)


def main():
    before, expected = damaged_table()
    for is_blocking in [True, False]:
        TABLE.write_bytes(before)
        command = [PROGRAM, "tidy", TABLE, "--pause", "0s"]
        with read_late(command, "stderr", is_blocking, stdout=subprocess.DEVNULL) as (tidy, errors):
            assert TABLE.read_bytes() == before, "tags were wiped before they were named"
            assert errors.read() == expected, "the names are wrong"
        assert tidy.returncode == 0
        assert not any(TABLE.read_bytes()[16::16]), "the stranded tags are still there"


main()
