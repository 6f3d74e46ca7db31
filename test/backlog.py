#!/usr/bin/env python3
"""Releases a large backlog, with one very long comment. An argument sets how many comments."""
import collections
import random
import sys

from helpers import only_batch, run, waiting_texts, write_waiting

CROWD = 10
COUNT = int(sys.argv[1]) if len(sys.argv) > 1 else 20_000

run("setup", "box", f"--crowd={CROWD}", "--office=O0=D0")
long_text = "word " * 2_000_000 + "end"
run("drop", "box", "--office=O0", "--language=en", "--date=2027-01-01", text=long_text)

# The rest are written directly, since a process for each would take minutes.
rng = random.Random(1)
for number in range(COUNT):
    office = rng.randrange(40)
    origin = {
        "office": f"O{office}",
        "district": f"D{office // 8}",
        "language": rng.choices(["en", "es", "vi", "so"], [80, 15, 4, 1])[0],
        "day": f"2027-{rng.randint(1, 2):02}-{rng.randint(1, 28):02}",
    }
    write_waiting("box", rng.getrandbits(128), origin, str(number))

run("release", "box")
parts = [file.read_text().split("\n\n") for file in only_batch("box").iterdir()]
assert min(collections.Counter(heading for heading, _ in parts).values()) >= CROWD

held = waiting_texts("box")
assert len(held) <= 5 * 2 * (CROWD - 1)  # Each month of each district can be short of a crowd.
texts = [text.strip() for _, text in parts] + held
assert sorted(texts) == sorted([str(number) for number in range(COUNT)] + [long_text])
