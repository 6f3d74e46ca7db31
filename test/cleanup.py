#!/usr/bin/env python3
"""Cleans up a real box by age while it has a claimed batch, and then mends the batch."""
import os
import subprocess
from pathlib import Path

from helpers import attempt, only_batch, run, snapshot

START_OF_2000 = 946_684_800

run("setup", "box", "--crowd=3", "--office=Elm=North")
for text in "abc":
    run("drop", "box", "--office=Elm", "--language=so", "--date=2025-05-06", text=text)

# A delivery that fails leaves its claim. The originals are put back, as if it had died sooner.
originals = {path: path.read_text() for path in Path("box/holding/waiting").iterdir()}
os.rmdir("box/released")
assert attempt("release", "box", "--by-district").returncode == 1
os.mkdir("box/released")
for path, saved in originals.items():
    path.write_text(saved)
subprocess.run(["cp", "-a", "box/holding/claim/batch", "backup"], check=True)

# The first cleanup takes the batch's files, and the second the folders that it left empty.
for cleanup in ("box -name *.txt -mtime +90 -delete", "box/holding/claim -empty -delete"):
    subprocess.run(["find", *cleanup.split()], check=True)
    before = snapshot("box")
    for options in ([], ["--dry-run"]):
        result = attempt("release", "box", *options)
        assert (result.returncode, result.stdout) == (1, ""), result
        assert result.stderr.startswith('crowds: "box/holding/claim" is damaged: '), result
        assert snapshot("box") == before

subprocess.run(["cp", "-a", "backup", "box/holding/claim/batch"], check=True)
run("release", "box", "--dry-run")
run("release", "box")

# Counting the batch has left no trace. This comes first, since listing a folder leaves one.
batch = only_batch("box")
for folder in (batch, batch / "North"):
    assert (folder.stat().st_atime, folder.stat().st_mtime) == (START_OF_2000, START_OF_2000)
assert sorted(file.read_text()[-2] for file in batch.glob("North/*")) == list("abc")
assert not os.listdir("box/holding/waiting")
