#!/usr/bin/env python3
"""Widens a large, thin backlog, and compares the dry run and the batch with the ticket's steps.

An argument sets how many comments.
"""
import calendar
import collections
import datetime
import json
import os
import random
import subprocess
import sys
from pathlib import Path

PROGRAM = os.environ["PROGRAM"]
CROWD = 5
COUNT = int(sys.argv[1]) if len(sys.argv) > 1 else 10_000
THROUGH = datetime.date(2024, 11, 15)

# Each step has the date and the place that it shows, and whether it shows the language.
NARROW = [
    ("Day", "Office", True),
    ("Month", "Office", True),
    ("Day", "District", True),
    ("Month", "District", True),
    ("Day", "Office", False),
    ("Month", "Office", False),
    ("Day", "District", False),
    ("Month", "District", False),
]
FOUR = [("Office", True), ("District", True), ("Office", False), ("District", False)]
WIDE = [(span, *rest) for span in ("Quarter", "Year") for rest in FOUR]
STEPS = [*NARROW, *WIDE, ("Year", "Place", True), ("Year", "Place", False)]


def heading(origin, span, place, shows_language):
    """Returns the three lines with tabs between, or None if the period isn't closed."""
    day = datetime.date.fromisoformat(origin["day"])
    quarter = (day.month - 1) // 3 + 1
    if span in ("Quarter", "Year"):
        month = 3 * quarter if span == "Quarter" else 12
        if datetime.date(day.year, month, calendar.monthrange(day.year, month)[1]) > THROUGH:
            return None
    dates = {"Day": day, "Month": origin["day"][:7], "Quarter": f"{day.year}-Q{quarter}"}
    language = origin["language"] if shows_language else "(withheld)"
    where = origin.get(place.lower(), "(withheld)")
    return f"{place}: {where}\tLanguage: {language}\t{span}: {dates.get(span, day.year)}"


def snapshot():
    stats = {path: path.lstat() for path in [Path("box"), *Path("box").rglob("*")]}
    return {path: (stat.st_ino, stat.st_mtime_ns, stat.st_ctime_ns) for path, stat in stats.items()}


subprocess.run([PROGRAM, "setup", "box", f"--crowd={CROWD}", "--office=O0=D0"], check=True)

# Some offices are far busier than others, so that crowds form at many steps.
rng = random.Random(1)
waiting = {}
for number in range(COUNT):
    office = int((COUNT // 10) ** rng.random())
    origin = {
        "office": f"O{office}",
        "district": f"D{office // 3}",
        "language": rng.choices(["en", "es", "vi", "so"], [60, 25, 10, 5])[0],
        "day": str(datetime.date(2023, 1, 1) + datetime.timedelta(rng.randrange(731))),
    }
    waiting[str(number)] = origin
    saved = json.dumps({"origin": origin, "text": str(number), "promised": CROWD})
    Path(f"box/holding/waiting/{rng.getrandbits(128):032x}.json").write_text(saved)

expected = {}
for step in STEPS:
    headings = {text: heading(origin, *step) for text, origin in waiting.items()}
    sizes = collections.Counter(headings.values())
    leaving = {text: shown for text, shown in headings.items() if shown and sizes[shown] >= CROWD}
    assert leaving or step not in WIDE, step
    expected.update(leaving)
    waiting = {text: origin for text, origin in waiting.items() if text not in leaving}

command = [PROGRAM, "release", "box", "--widen", f"--through={THROUGH}"]
before = snapshot()
listed = subprocess.check_output([*command, "--dry-run"], text=True).splitlines()
assert snapshot() == before
crowds = sorted(collections.Counter(expected.values()).items())
totals = f"{len(expected)} would leave, {len(waiting)} would wait"
assert listed == [f"{size}\t{shown}" for shown, size in crowds] + [totals]

subprocess.run(command, check=True)
[batch] = Path("box/released").iterdir()
parts = [file.read_text().split("\n\n") for file in batch.iterdir()]
got = [(text.strip(), shown.replace("\n", "\t")) for shown, text in parts]
assert sorted(got) == sorted(expected.items())
held = [json.loads(file.read_text())["text"] for file in Path("box/holding/waiting").iterdir()]
assert sorted(held) == sorted(waiting)
