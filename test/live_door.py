#!/usr/bin/env python3
"""Runs updates and reconciles, and kills some, under a door that searches its open file nonstop.

The door here is written from README.md, and shares no code with the program.
"""
import os
import random
import struct
import subprocess
import time

PROGRAM = os.environ["PROGRAM"]
SLOTS = 13
PAUSE_MS = 4
TAGS = [0x04A1B2C3 + 7919 * n * n for n in range(16)]
COMMANDS = ["update door.tab changes", "reconcile door.tab register"]
rng = random.Random(1)


def search(table, tag):
    """Reads the slots one by one, with a delay between them so that writes land mid-search."""
    start = ((tag * 0x9E3779B97F4A7C15 % 2**64) >> 32) % SLOTS
    for step in range(SLOTS):
        slot = os.pread(table, 16, 16 + 16 * ((start + step) % SLOTS))
        flag, opens, closes, number = struct.unpack(">B3xHHQ", slot)
        if flag == 0:
            return None
        if flag == 1 and number == tag:
            return opens, closes
        time.sleep(0.00002)
    raise AssertionError("no empty slot ended the search")


def choose_changes(old):
    """Returns the lines of some changes that fit, and each tag's hours after them."""
    lines, new = [], dict(old)
    chosen = rng.sample(TAGS, 6)
    unused = [tag for tag in TAGS if tag not in old and tag not in chosen]
    for tag in chosen:
        hour = rng.randrange(12)
        if tag in new and unused and rng.random() < 0.3:
            replacement = unused.pop()
            lines.append(f"replace {tag:x} {replacement:x}\n")
            new[replacement] = new.pop(tag)
        elif tag in new and rng.random() < 0.3:
            lines.append(f"remove {tag:x}\n")
            del new[tag]
        elif tag in new or len(new) < SLOTS - 2:
            lines.append(f"{'change' if tag in new else 'add'} {tag:x} {hour:02}:00-22:00\n")
            new[tag] = (hour * 60, 22 * 60)
    return lines, new


def watch_update(table, arguments, old, new, kill_after=None):
    """Searches until an update ends, and returns how many answers it checked."""
    command = [PROGRAM, *arguments, "--pause", f"{PAUSE_MS}ms"]
    checked, started = 0, time.monotonic()
    with subprocess.Popen(command, stdout=subprocess.DEVNULL, stderr=subprocess.DEVNULL) as update:
        while update.poll() is None:
            began = time.monotonic()
            if kill_after is not None and began - started > kill_after:
                update.kill()
            tag = rng.choice(TAGS)
            found = search(table, tag)
            # Nothing is promised of a search that outlasts the pause.
            if time.monotonic() - began < PAUSE_MS / 1000:
                assert found in (old.get(tag), new.get(tag)), f"{tag:x} found {found}"
                checked += 1
    assert update.returncode == 0 or (kill_after is not None and update.returncode == -9)
    return checked


def main():
    subprocess.run([PROGRAM, "create", "door.tab", "--slots", str(SLOTS)], check=True)
    table = os.open("door.tab", os.O_RDONLY)
    old, checked = {}, 0
    for turn in range(80):
        lines, new = choose_changes(old)
        with open("changes", "w") as changes:
            changes.writelines(lines)
        with open("register", "w") as register:
            for tag, (opens, _) in new.items():
                register.write(f"{tag:x} {opens // 60:02}:00-22:00\n")
            register.write("end\n")

        arguments = COMMANDS[turn % 2].split()
        checked += watch_update(table, arguments, old, new, kill_after=rng.uniform(0, 0.1))
        for tag in TAGS:
            assert search(table, tag) in (old.get(tag), new.get(tag)), f"{tag:x} after a kill"

        checked += watch_update(table, arguments, old, new)
        for tag in TAGS:
            assert search(table, tag) == new.get(tag), f"{tag:x} after the second run"
        flags = os.pread(table, 16 * SLOTS, 16)[::16]
        assert flags.count(1) == len(new) and flags.count(2) == 0, "the table isn't tidy"
        old = new

    assert os.path.samestat(os.fstat(table), os.stat("door.tab"))
    assert os.fstat(table).st_size == 16 + 16 * SLOTS
    assert checked > 500, f"only {checked} searches were checked"
    print(f"{checked} searches gave the old hours or the new ones")


main()
