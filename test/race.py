#!/usr/bin/env python3
"""Real kiosks drop and release at once, while releasers are killed and staff take batches away."""
import collections
import os
import random
import subprocess
import time
from concurrent.futures import ThreadPoolExecutor, wait
from pathlib import Path

from helpers import PROGRAM, run, waiting_texts

CROWD, KIOSKS, DROPS = 3, 6, 40
OFFICES = {"Elm": "North", "Oak": "North", "Pier": "South"}
received = []


def drop(text, office, language, day):
    options = [f"--office={office}", f"--language={language}", f"--date=2027-01-0{day}"]
    run("drop", "box", *options, text=text)


def kiosk(number):
    rng = random.Random(number)
    for count in range(DROPS):
        language = rng.choice(["en", "en", "es", "so"])
        drop(f"{number}-{count}", rng.choice(list(OFFICES)), language, rng.randint(1, 3))
        command = [PROGRAM, "release", "box", *rng.choice([[], ["--by-district"]])]
        releaser = subprocess.Popen(command, stdout=subprocess.DEVNULL)
        time.sleep(rng.random() * 0.03)
        releaser.kill()
        assert releaser.wait() in (0, -9), releaser.returncode


def collect():
    for batch in Path("box/released").iterdir():
        taken = batch.rename(Path("staff") / str(len(received)))
        files = list(taken.rglob("*.txt"))
        parts = [file.read_text().split("\n\n") for file in files]
        crowds = collections.Counter(heading for heading, _ in parts)
        assert min(crowds.values()) >= CROWD, crowds

        # A batch is wholly sorted, or not at all.
        if any(path.is_dir() for path in taken.iterdir()):
            for file, (heading, _) in zip(files, parts):
                place = heading.split()[1]
                assert file.parent == taken / OFFICES.get(place, place), (file, heading)
        received.extend(text.strip() for _, text in parts)


os.mkdir("staff")
run("setup", "box", f"--crowd={CROWD}", *[f"--office={o}={d}" for o, d in OFFICES.items()])
with ThreadPoolExecutor(KIOSKS) as pool:
    kiosks = [pool.submit(kiosk, number) for number in range(KIOSKS)]
    while wait(kiosks, timeout=0.01).not_done:
        collect()
    for ended in kiosks:
        ended.result()

waiting = int(run("release", "box").splitlines()[-1].split()[0])
collect()
assert waiting <= 2 * (CROWD - 1), waiting  # Each district can be short of a crowd.
held = waiting_texts("box")
assert len(held) == waiting and len(received) + waiting == KIOSKS * DROPS, (len(received), held)
for text in [f"{number}-{count}" for number in range(KIOSKS) for count in range(DROPS)]:
    assert received.count(text) + held.count(text) == 1, text
assert sorted(os.listdir("box/holding")) == ["settings.json", "waiting"]
