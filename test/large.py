#!/usr/bin/env python3
"""Runs every command on a large publisher's files: 2,000 books with 20 deals each."""

import os
import random
import shutil
import subprocess
import time
from pathlib import Path

example = Path(__file__).resolve().parent.parent / "example"
for name in ["regions.txt", "history.txt"]:
    shutil.copyfile(example / name, name)

rng = random.Random(1)
LANGUAGES = "ar da de en es fi fr it ja ko nl no pl pt sv tr zh-Hans zh-Hant NORDIC".split()
COUNTRIES = ["WORLD", "EU, ANZ", "WORLD ex (EU ex (IE, MT), US)", "LATAM ex (BR), ES", "DACH", "JP"]
EDITIONS = ["ALL", "PRINT", "DIGITAL", "ALL ex (audio)", "paperback"]
with open("deals.txt", "w") as deals:
    for number in range(40_000):
        year = rng.randrange(2000, 2027)
        print(
            f"D{number} | Book {number % 2000} | Buyer | {year}-03-01 | {year}-06-01..{year + 20}-05-31 | exclusive"
            f" | {rng.choice(LANGUAGES)} | {rng.choice(COUNTRIES)} | {rng.choice(EDITIONS)}",
            file=deals,
        )


def run(expected_code, *arguments):
    start = time.monotonic()
    done = subprocess.run([os.environ["PROGRAM"], *arguments, "."], capture_output=True, text=True, timeout=120)
    print(f"{arguments[0]} took {time.monotonic() - start:.1f} s")
    assert (done.returncode, done.stderr) == (expected_code, ""), done.stderr
    return done.stdout.splitlines()


assert len(run(0, "expand")) == 40_000
assert sum(line.startswith("Book") for line in run(0, "available", "--on", "2027-01-01")) == 2000
assert len(run(1, "clashes")) > 2000
assert run(0, "compare")[-1].endswith("Disagreements: 0.")

with open("regions.txt", "a") as regions:
    print("countries ISLES = GB IE", file=regions)
assert run(0, "record", "--from", "2027-01-01") == ["2027-01-01 countries ISLES = GB IE"]
