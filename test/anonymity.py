#!/usr/bin/env python3
"""Looks at a real box as curious staff would, for signs of where and when a comment was written."""
import subprocess
from pathlib import Path

from helpers import details_of, only_batch, run

COUNT = 24


def birth_and_change_times(files):
    """Returns each file's birth time, or 0 if this disk keeps none, and the time of its inode."""
    lines = subprocess.check_output(["stat", "-c", "%.9W %.9Z", *files], text=True).splitlines()
    return [[int("".join(filter(str.isdigit, time))) for time in line.split()] for line in lines]


def seen_by_staff():
    """Returns the details of all that can be reached without opening box/holding."""
    box = Path("box")
    return details_of([Path("."), box, *box.iterdir(), *Path("box/released").rglob("*")])


# Every comment has its own office, language and day, so the batch hides all three.
run("setup", "box", f"--crowd={COUNT}", *[f"--office=O{n:02}=North" for n in range(COUNT)])
before = seen_by_staff()
for n in range(COUNT):
    run("release", "box")
    options = [f"--office=O{n:02}", f"--language=l{n:02}", f"--date=2027-01-{n + 1:02}"]
    run("drop", "box", *options, text=str(n))

# Neither the drops nor the releases that found no crowd have left a trace.
assert seen_by_staff() == before

waiting = sorted(Path("box/holding/waiting").iterdir())
waiting_inodes = {file.stat().st_ino for file in waiting}
run("release", "box")
files = sorted(only_batch("box").iterdir())

# No file takes over a waiting comment's inode, or any eight characters of its name.
assert not waiting_inodes & {file.stat().st_ino for file in files}
pieces = {file.stem[start : start + 8] for file in waiting for start in range(len(file.stem) - 7)}
assert not any(piece in str(file) for piece in pieces for file in files)

# The times that can't be set follow the names, and the names don't follow the drops.
for times in zip(*birth_and_change_times(files)):
    assert list(times) == sorted(times), times
order = [int(file.read_text().split("\n\n")[1]) for file in files]
assert sorted(order) == list(range(COUNT))
assert order not in (sorted(order), sorted(order, reverse=True)), order
