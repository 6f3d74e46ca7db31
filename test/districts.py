#!/usr/bin/env python3
"""Sorts a batch into folders on a real disk, and compares it with its dry run and an unsorted one.

Arguments set how many comments there are, and how many districts besides those with odd names.
"""
import collections
import json
import random
import sys
from pathlib import Path

from helpers import only_batch, run, write_waiting

CROWD = 3
COUNT, PLAIN = map(int, sys.argv[1:]) if len(sys.argv) > 1 else (4_000, 100)
FOLDERS = ["North", "north", "East Bay", "\u00cele", "I\u0302le", "x" * 255, "\u00e9" * 127 + "e"]
FOLDERS += ["-x", "~", "*", "a\\b", "C:", "CON", "St. Ann.", "a.txt", "manifest.json", "(withheld)"]
NO_FOLDERS = ["Hill/Dale", "/", "../up", "North/", ".", "..", ".west", "x" * 256, "\u00e9" * 128]
DISTRICTS = FOLDERS + NO_FOLDERS + [f"D{number}" for number in range(PLAIN)]

# Each district has two offices, but the settings lack every seventh office.
OFFICES = {f"O{n}": DISTRICTS[n // 2] for n in range(2 * len(DISTRICTS)) if n % 7 != 6}

# A folder's permissions mustn't depend on the umask, so the program is given a strict one.
UMASK = 0o077


def details(path):
    stat = path.lstat()
    return stat.st_mode, stat.st_gid, stat.st_mtime_ns, stat.st_atime_ns


def release(box, origins, *options):
    """Returns a dry run's lines, and the batch that then leaves. Each text is a position."""
    run("setup", box, f"--crowd={CROWD}", "--office=O0=North", umask=UMASK)

    # These are written directly, since one name isn't in NFC form, as an older box's may not be.
    settings = {"crowd_size": CROWD, "districts": OFFICES}
    Path(f"{box}/holding/settings.json").write_text(json.dumps(settings))
    for number, origin in enumerate(origins):
        write_waiting(box, number, origin, str(number), promised=CROWD)
    listed = run("release", box, "--widen", "--dry-run", *options, umask=UMASK).splitlines()
    run("release", box, "--widen", *options, umask=UMASK)
    return listed, only_batch(box)


def check(box, origins):
    """Returns the names of the folders, and the contents of the files at the top."""
    listed, batch = release(box, origins, "--by-district")

    # This comes first, since listing a folder changes its time of access.
    sizes = dict(reversed(line.split("\tFolder: ")) for line in listed if "\tFolder: " in line)
    own = details(batch)
    assert all(details(batch / name) == own for name in sizes), own
    assert {path.name for path in batch.iterdir() if path.is_dir()} == set(sizes)

    files = {path: path.read_text() for path in batch.rglob("*") if path.is_file()}
    for path, contents in files.items():
        kind, name = contents.split("\n")[0].split(": ", 1)
        district = {"Office": OFFICES.get(name, ""), "District": name, "Place": ""}[kind]
        assert path.parent == (batch if district in NO_FOLDERS else batch / district), contents

    # The times that can't be set follow the names, from one folder to another.
    changed = [path.stat().st_ctime_ns for path in sorted(files, key=lambda path: path.name)]
    assert changed == sorted(changed)

    plain_listed, plain_batch = release(f"{box}-plain", origins)
    assert sorted(files.values()) == sorted(path.read_text() for path in plain_batch.iterdir())
    made = collections.Counter(path.parent.name for path in files if path.parent != batch)
    assert set(made) == set(sizes)
    lines = [f"{made[name]}\tFolder: {name}" for name in sorted(made, key=str.encode)]
    assert listed == plain_listed[:-1] + lines + plain_listed[-1:]
    return set(made), [contents for path, contents in files.items() if path.parent == batch]


def draw_origin(rng):
    """A few comments from each district's second office are from before a move."""
    office = rng.randrange(2 * len(DISTRICTS))
    has_moved = office % 2 == 1 and rng.random() < 0.1
    return {
        "office": f"O{office}",
        "district": DISTRICTS[office // 2 - has_moved],
        "language": rng.choices(["en", "es", "so"], [80, 15, 5])[0],
        "day": f"2025-{rng.randint(1, 6):02}-{rng.randint(1, 2):02}",
    }


rng = random.Random(1)
folders, at_top = check("large", [draw_origin(rng) for _ in range(COUNT)])
assert folders >= set(FOLDERS) and any(contents.startswith("Place: ") for contents in at_top)

# A small batch is synced in another way than a large one.
small = [{**draw_origin(rng), "office": name, "district": OFFICES[name]} for name in ("O0", "O4")]
assert check("small", small * CROWD) == ({"North", "East Bay"}, [])
