"""A helper for the scripts that read one of the program's outputs late."""
import contextlib
import os
import select
import subprocess
import time


@contextlib.contextmanager
def read_late(command, stream, is_blocking, **others):
    """Starts a command whose `stream`, "stdout" or "stderr", is a pipe that nobody reads yet.

    Yields the run and the pipe, once the run has begun to print and has had time to go on.
    `others` are Popen's arguments for the other stream. Leaving the block waits for the run.
    """
    reader, writer = os.pipe()
    os.set_blocking(writer, is_blocking)
    with subprocess.Popen(command, text=True, **{stream: writer}, **others) as run:
        os.close(writer)
        with open(reader) as pipe:
            select.select([pipe], [], [])
            time.sleep(0.5)
            yield run, pipe
