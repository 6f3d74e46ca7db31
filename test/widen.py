#!/usr/bin/env python3
"""Widens a large, thin backlog, and compares the dry run and the batch with a slow model.

The model follows the eighteen steps in README.md. An argument sets how many comments.
"""
import calendar
import collections
import datetime
import random
import sys

from helpers import only_batch, run, snapshot, waiting_texts, write_waiting

CROWD = 5
COUNT = int(sys.argv[1]) if len(sys.argv) > 1 else 10_000
THROUGH = datetime.date(2024, 11, 15)

# Each step has the date and the place that it shows, and whether it shows the language.
NARROW = [
    ("Day", "Office", True),
    ("Month", "Office", True),
    ("Day", "District", True),
    ("Month", "District", True),
    ("Day", "Office", False),
    ("Month", "Office", False),
    ("Day", "District", False),
    ("Month", "District", False),
]
FOUR = [("Office", True), ("District", True), ("Office", False), ("District", False)]
WIDE = [(span, *rest) for span in ("Quarter", "Year") for rest in FOUR]
STEPS = [*NARROW, *WIDE, ("Year", "Place", True), ("Year", "Place", False)]


def heading(origin, span, place, shows_language):
    """Returns the three lines with tabs between, or None if the period isn't closed."""
    day = datetime.date.fromisoformat(origin["day"])
    quarter = (day.month - 1) // 3 + 1
    if span in ("Quarter", "Year"):
        month = 3 * quarter if span == "Quarter" else 12
        if datetime.date(day.year, month, calendar.monthrange(day.year, month)[1]) > THROUGH:
            return None
    dates = {"Day": day, "Month": origin["day"][:7], "Quarter": f"{day.year}-Q{quarter}"}
    language = origin["language"] if shows_language else "(withheld)"
    where = origin.get(place.lower(), "(withheld)")
    return f"{place}: {where}\tLanguage: {language}\t{span}: {dates.get(span, day.year)}"


run("setup", "box", f"--crowd={CROWD}", "--office=O0=D0")

# Some offices are far busier than others, so that crowds form at many steps.
rng = random.Random(1)
waiting = {}
for number in range(COUNT):
    office = int((COUNT // 10) ** rng.random())
    origin = {
        "office": f"O{office}",
        "district": f"D{office // 3}",
        "language": rng.choices(["en", "es", "vi", "so"], [60, 25, 10, 5])[0],
        "day": str(datetime.date(2023, 1, 1) + datetime.timedelta(rng.randrange(731))),
    }
    waiting[str(number)] = origin
    write_waiting("box", rng.getrandbits(128), origin, str(number), promised=CROWD)

expected = {}
for step in STEPS:
    headings = {text: heading(origin, *step) for text, origin in waiting.items()}
    sizes = collections.Counter(headings.values())
    leaving = {text: shown for text, shown in headings.items() if shown and sizes[shown] >= CROWD}
    assert leaving or step not in WIDE, step
    expected.update(leaving)
    waiting = {text: origin for text, origin in waiting.items() if text not in leaving}

command = ["release", "box", "--widen", f"--through={THROUGH}"]
before = snapshot("box")
listed = run(*command, "--dry-run").splitlines()
assert snapshot("box") == before
crowds = sorted(collections.Counter(expected.values()).items())
totals = f"{len(expected)} would leave, {len(waiting)} would wait"
assert listed == [f"{size}\t{shown}" for shown, size in crowds] + [totals]

run(*command)
parts = [file.read_text().split("\n\n") for file in only_batch("box").iterdir()]
got = [(text.strip(), shown.replace("\n", "\t")) for shown, text in parts]
assert sorted(got) == sorted(expected.items())
assert sorted(waiting_texts("box")) == sorted(waiting)
