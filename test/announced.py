#!/usr/bin/env python3
"""Reconciles more tags than a pipe has room to list, with a reader that's late or that leaves.

The table has to wait for the lines, since a kill would lose any that the program still held.
"""
import os
import subprocess
from pathlib import Path

from late_reader import read_late

PROGRAM = os.environ["PROGRAM"]
TABLE = Path("door.tab")
TAGS = range(1, 60_001)  # The program grows its pipe to 1 MiB, and these take twice that.


def reconcile_with_nobody(before, is_blocking, has_reader_left):
    """Returns the lines that were read, and standard error."""
    TABLE.write_bytes(before)
    command = [PROGRAM, "reconcile", TABLE, "nobody", "--pause", "0s", "--max-removals", "60000"]
    with read_late(command, "stdout", is_blocking, stderr=subprocess.PIPE) as (run, output):
        assert TABLE.read_bytes() == before, "tags were removed before they were listed"
        lines = [] if has_reader_left else output.readlines()
        output.close()
        errors = run.stderr.read()
    assert run.returncode == 0, f"exit code {run.returncode}: {errors}"
    assert not any(TABLE.read_bytes()[16::16]), "the tags are still there"
    return lines, errors


def main():
    subprocess.run([PROGRAM, "create", TABLE, "--slots", "150000"], check=True)
    changes = "".join(f"add {tag:x} 06:00-22:00\n" for tag in TAGS)
    subprocess.run([PROGRAM, "update", TABLE, "-"], input=changes, text=True, check=True)
    before = TABLE.read_bytes()
    Path("nobody").write_text("end\n")

    for is_blocking in [True, False]:
        lines, errors = reconcile_with_nobody(before, is_blocking, has_reader_left=False)
        assert lines[:-3] == [f"remove {tag:08x}  # was 06:00-22:00\n" for tag in TAGS]
        assert errors == "", errors

        _, errors = reconcile_with_nobody(before, is_blocking, has_reader_left=True)
        assert "their list was lost" in errors, errors


main()
