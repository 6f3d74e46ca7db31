#!/usr/bin/env python3
"""Runs the commands in README.md as they're shown, and reads 25,000 comments with them."""
import os
import re
import shutil
import subprocess
from pathlib import Path

from helpers import PROGRAM, only_batch

COUNT = 25_000
README = (Path(__file__).parent.parent / "README.md").read_text(encoding="utf-8")
example, dry_run, release, whole_batch, north, in_no_folder = re.findall(
    r"```sh\n(.*?)```", README, re.DOTALL
)

# With no terminal, `less` only copies its input, so it needn't be installed.
os.mkdir("bin")
os.symlink(PROGRAM, "bin/crowds")
os.symlink(shutil.which("cat"), "bin/less")
os.environ["PATH"] = f"{Path('bin').resolve()}:{os.environ['PATH']}"


def shell(commands):
    result = subprocess.run(["sh", "-ec", commands], text=True, capture_output=True)
    assert (result.returncode, result.stderr) == (0, ""), (commands, result.stderr)
    return result.stdout


def numbers_read(commands):
    return sorted(map(int, re.findall(r"^Comment (\d+)$", shell(commands), re.MULTILINE)))


shown = shell(example)
batch = only_batch("box")
assert shown.startswith(f"2 comments waiting\nreleased 3 comments in {batch.name}\n"), shown
assert shown.count("District: North\nLanguage: (withheld)\n") == 3, shown
assert "\n\nNobody could translate.\n" in shown, shown
assert shell(dry_run + release) == "0 would leave, 0 would wait\n0 comments waiting\n"

# Together, the paths of North's files are too long to be one command's arguments.
folders = ["North"] * COUNT + ["Far North", "South", "."]
for number, folder in enumerate(folders):
    (batch / folder).mkdir(exist_ok=True)
    (batch / folder / f"{number:032x}.txt").write_text(f"Comment {number}\n")
assert numbers_read(whole_batch) == list(range(len(folders)))
assert numbers_read(north) == list(range(COUNT))
assert numbers_read(in_no_folder) == [folders.index(".")]
