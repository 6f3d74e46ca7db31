#!/usr/bin/env python3
"""Sends every character through a real box, and compares what staff get with Python's Unicode."""
import unicodedata
from pathlib import Path

from helpers import run

MARKS = 1_000_000
SECONDS = 60  # No command may take longer.

# Python may know fewer characters than the program does, so its unassigned ones are left out.
# So are surrogates, control characters and line endings.
left_out = ("Cn", "Cs", "Cc", "Zl", "Zp")
kept = [char for char in map(chr, range(0x110000)) if unicodedata.category(char) not in left_out]
words = "".join(kept).replace("\ufeff", "").strip()
spellings = [words, unicodedata.normalize("NFD", words), "\0".join(words)]

# These accents all have to be reordered, which mustn't hold up a kiosk.
piled = "x" + "\u0301\u0323" * MARKS

run("setup", "box", "--crowd=2", "--office=Elm=North", timeout=SECONDS)
for text in [*spellings, piled]:
    options = ["--office=Elm", "--language=en", "--date=2027-01-09"]
    run("drop", "box", *options, text=text, timeout=SECONDS)
run("release", "box", timeout=SECONDS)

got = [file.read_bytes().split(b"\n\n", 1)[1] for file in Path("box/released").glob("*/*")]
expected = [unicodedata.normalize("NFC", words)] * 3 + ["x" + "\u0323" * MARKS + "\u0301" * MARKS]
assert sorted(got) == sorted(f"{text}\n".encode() for text in expected)
