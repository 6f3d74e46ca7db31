#!/usr/bin/env python3
"""Looks at a real box as curious staff would, for signs of where and when a comment was written."""
import os
import subprocess
from pathlib import Path

PROGRAM = os.environ["PROGRAM"]
COUNT = 24


def run(*arguments, text=""):
    command = [PROGRAM, *arguments]
    subprocess.run(command, input=text, text=True, check=True, stdout=subprocess.DEVNULL)


def birth_and_change_times(files):
    """Returns each file's birth time, or 0 if this disk keeps none, and the time of its inode."""
    lines = subprocess.check_output(["stat", "-c", "%.9W %.9Z", *files], text=True).splitlines()
    return [[int("".join(filter(str.isdigit, time))) for time in line.split()] for line in lines]


def seen_by_staff():
    """Returns the details of all that can be reached without opening box/holding."""
    paths = [Path("."), Path("box"), *Path("box").iterdir(), *Path("box/released").rglob("*")]
    stats = {path: path.lstat() for path in paths}
    return {
        path: (stat.st_ino, stat.st_size, stat.st_nlink, stat.st_mtime_ns, stat.st_ctime_ns)
        for path, stat in stats.items()
    }


# Every comment has its own office, language and day, so the batch hides all three.
run("setup", "box", f"--crowd={COUNT}", *[f"--office=O{n:02}=North" for n in range(COUNT)])
before = seen_by_staff()
for n in range(COUNT):
    run("release", "box")
    options = [f"--office=O{n:02}", f"--language=l{n:02}", f"--date=2027-01-{n + 1:02}"]
    run("drop", "box", *options, text=str(n))

# Neither the drops nor the releases that found no crowd have left a trace.
assert seen_by_staff() == before

waiting = sorted(Path("box/holding/waiting").iterdir())
waiting_inodes = {file.stat().st_ino for file in waiting}
run("release", "box")
[batch] = Path("box/released").iterdir()
files = sorted(batch.iterdir())

# No file takes over a waiting comment's inode, or any eight characters of its name.
assert not waiting_inodes & {file.stat().st_ino for file in files}
pieces = {file.stem[start : start + 8] for file in waiting for start in range(len(file.stem) - 7)}
assert not any(piece in str(file) for piece in pieces for file in files)

# The times that can't be set follow the names, and the names don't follow the drops.
for times in zip(*birth_and_change_times(files)):
    assert list(times) == sorted(times), times
order = [int(file.read_text().split("\n\n")[1]) for file in files]
assert sorted(order) == list(range(COUNT))
assert order not in (sorted(order), sorted(order, reverse=True)), order
