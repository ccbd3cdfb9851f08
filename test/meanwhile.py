#!/usr/bin/env python3
"""Plays the other programs that hold the table or change files during a run.

These cases need real pipes, locks or /proc, which the simulated machine doesn't have.
"""
import contextlib
import fcntl
import os
import select
import subprocess
import time
from pathlib import Path

PROGRAM = os.environ["PROGRAM"]
TABLE = Path("door.tab")
REGISTER = Path("register")
OUTDATED = "doortable: the register has changed since this run read it; run it again\n"


def start(script):
    """Starts a line of shell, in which `$PROGRAM` is the program."""
    return subprocess.Popen(
        script, shell=True, stdout=subprocess.PIPE, stderr=subprocess.PIPE, text=True
    )


def finish(run):
    """Returns the exit code, standard output and standard error."""
    output, errors = run.communicate(timeout=60)
    return run.returncode, output, errors


def reset():
    """Makes a table that has tag 1, and a register that has tag 2. Returns the table's bytes."""
    TABLE.unlink(missing_ok=True)
    REGISTER.unlink(missing_ok=True)
    REGISTER.write_text("2 07:00-22:00\nend\n")
    subprocess.run([PROGRAM, "create", TABLE, "--slots", "8"], check=True)
    assert finish(start("echo 'add 1 07:00-22:00' | $PROGRAM update door.tab - --pause 0s"))[0] == 0
    return TABLE.read_bytes()


@contextlib.contextmanager
def locked_table():
    with TABLE.open("rb") as table:
        fcntl.flock(table, fcntl.LOCK_EX)
        yield table


def wait_until(is_ready):
    deadline = time.monotonic() + 60
    while not is_ready():
        assert time.monotonic() < deadline, "the run never got that far"
        time.sleep(0.005)


def is_at_table(run):
    """Whether the run has opened the table, and so has read its list or its register."""
    with contextlib.suppress(FileNotFoundError):
        return any(TABLE.samefile(opened) for opened in Path(f"/proc/{run.pid}/fd").iterdir())


def a_pipe_takes_the_registers_name():
    before = reset()
    with locked_table():
        run = start("exec $PROGRAM reconcile door.tab register")
        wait_until(lambda: is_at_table(run))
        REGISTER.unlink()
        os.mkfifo(REGISTER)
    assert finish(run) == (2, "", OUTDATED)
    assert TABLE.read_bytes() == before


def streams_are_not_read_again():
    for script in [
        "$PROGRAM reconcile door.tab - < register",
        "$PROGRAM reconcile door.tab /dev/stdin < register",
        "cat register | $PROGRAM reconcile door.tab /dev/stdin",
        "mkfifo pipe; cat register > pipe & $PROGRAM reconcile door.tab pipe",
        "{ $PROGRAM show door.tab | sed s/1/2/; echo end; } | $PROGRAM reconcile door.tab /dev/fd/0",
    ]:
        reset()
        with locked_table():
            run = start(script)
            time.sleep(0.2)
        code, _, errors = finish(run)
        assert (code, errors) == (0, ""), f"{script}: exit code {code}: {errors}"
        assert finish(start("$PROGRAM show door.tab")) == (0, "00000002 07:00-22:00\n", "")


def replace_table():
    subprocess.run("cp door.tab new && mv new door.tab", shell=True, check=True)


def the_table_is_replaced_during_an_update():
    before = reset()
    run = start("echo 'replace 1 9' | $PROGRAM update door.tab - --pause 1s")
    wait_until(lambda: TABLE.read_bytes() != before)
    replace_table()
    code, output, errors = finish(run)
    assert (code, output) == (3, "")
    assert errors.splitlines()[-1] == (
        "doortable: the table was deleted or replaced during this update; "
        "restart the door, then run this again"
    )


def a_long_wait_is_mentioned_once():
    reset()
    with locked_table():
        began = time.monotonic()
        run = start("$PROGRAM show door.tab")
        assert select.select([run.stderr], [], [], 60)[0], "it said nothing while it waited"
        assert time.monotonic() - began >= 5
        time.sleep(11)  # The library has advice of its own after ten seconds.
    waiting = "doortable: waiting for another run to finish with the table\n"
    assert finish(run) == (0, "00000001 07:00-22:00\n", waiting)


def the_doors_old_copy_is_only_read():
    before = reset()
    with TABLE.open("rb") as door:
        replace_table()
        copy = f"/proc/{os.getpid()}/fd/{door.fileno()}"
        nameless = (
            "doortable: that table has been deleted or replaced; "
            "restart the door, then update the file that it opens\n"
        )
        for command in [f"update {copy} -", f"reconcile {copy} register", f"tidy {copy}"]:
            for option in ["", "--dry-run"]:
                result = finish(start(f"echo 'remove 1' | $PROGRAM {command} {option}"))
                assert result == (2, "", nameless), f"{command} {option}: {result}"
        assert door.read() == before
        assert finish(start(f"$PROGRAM show {copy}")) == (0, "00000001 07:00-22:00\n", "")
        assert finish(start(f"$PROGRAM find {copy} 1")) == (0, "07:00-22:00\n", "")


a_pipe_takes_the_registers_name()
streams_are_not_read_again()
the_table_is_replaced_during_an_update()
a_long_wait_is_mentioned_once()
the_doors_old_copy_is_only_read()
