#!/usr/bin/env python3
"""Cleans up a real box by age while it has a claimed batch, and then mends the batch."""
import os
import subprocess
from pathlib import Path

PROGRAM = os.environ["PROGRAM"]
START_OF_2000 = 946_684_800


def run(*arguments, text=""):
    return subprocess.run([PROGRAM, *arguments], input=text, text=True, capture_output=True)


def snapshot():
    stats = {path: path.lstat() for path in Path("box").rglob("*")}
    return {path: (stat.st_ino, stat.st_mtime_ns, stat.st_ctime_ns) for path, stat in stats.items()}


run("setup", "box", "--crowd=3", "--office=Elm=North").check_returncode()
for text in "abc":
    run("drop", "box", "--office=Elm", "--language=so", "--date=2025-05-06", text=text)

# A delivery that fails leaves its claim. The originals are put back, as if it had died sooner.
originals = {path: path.read_text() for path in Path("box/holding/waiting").iterdir()}
os.rmdir("box/released")
assert run("release", "box", "--by-district").returncode == 1
os.mkdir("box/released")
for path, saved in originals.items():
    path.write_text(saved)
subprocess.run(["cp", "-a", "box/holding/claim/batch", "backup"], check=True)

# The first cleanup takes the batch's files, and the second the folders that it left empty.
for cleanup in ("box -name *.txt -mtime +90 -delete", "box/holding/claim -empty -delete"):
    subprocess.run(["find", *cleanup.split()], check=True)
    before = snapshot()
    for options in ([], ["--dry-run"]):
        result = run("release", "box", *options)
        assert (result.returncode, result.stdout) == (1, ""), result
        assert result.stderr.startswith('crowds: "box/holding/claim" is damaged: '), result
        assert snapshot() == before

subprocess.run(["cp", "-a", "backup", "box/holding/claim/batch"], check=True)
run("release", "box", "--dry-run").check_returncode()
run("release", "box").check_returncode()

# Counting the batch has left no trace. This comes first, since listing a folder leaves one.
[batch] = Path("box/released").iterdir()
for folder in (batch, batch / "North"):
    assert (folder.stat().st_atime, folder.stat().st_mtime) == (START_OF_2000, START_OF_2000)
assert sorted(file.read_text()[-2] for file in batch.glob("North/*")) == list("abc")
assert not os.listdir("box/holding/waiting")
