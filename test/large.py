#!/usr/bin/env python3
"""Runs every command on a large publisher's files: 2,000 books with 20 deals and 5 offers each."""

import os
import random
import resource
import shutil
import subprocess
import time
from pathlib import Path

example = Path(__file__).resolve().parent.parent / "example"
for name in ["regions.txt", "history.txt"]:
    shutil.copyfile(example / name, name)

rng = random.Random(1)
LANGUAGES = "ar da de en es fi fr it ja ko nl no pl pt sv tr zh-Hans zh-Hant NORDIC".split()
COUNTRIES = ["WORLD", "EU, ANZ", "WORLD ex (EU ex (IE, MT), US)", "LATAM ex (BR), ES", "DACH", "JP"]
EDITIONS = ["ALL", "PRINT", "DIGITAL", "ALL ex (audio)", "paperback"]


def write_deals(name, prefix, count, rng):
    with open(name, "w") as deals:
        for number in range(count):
            year = rng.randrange(2000, 2027)
            print(
                f"{prefix}{number} | Book {number % 2000} | Buyer | {year}-03-01 | {year}-06-01..{year + 20}-05-31"
                f" | exclusive | {rng.choice(LANGUAGES)} | {rng.choice(COUNTRIES)} | {rng.choice(EDITIONS)}",
                file=deals,
            )


write_deals("deals.txt", "D", 40_000, rng)
write_deals("offers.txt", "N", 10_000, random.Random(2))


def run(expected_code, *arguments):
    start = time.monotonic()
    done = subprocess.run([os.environ["PROGRAM"], *arguments, "."], capture_output=True, text=True, timeout=120)
    print(f"{arguments[0]} took {time.monotonic() - start:.1f} s")
    assert (done.returncode, done.stderr) == (expected_code, ""), done.stderr
    return done.stdout.splitlines()


assert len(run(0, "expand")) == 40_000
assert sum(line.startswith("Book") for line in run(0, "available", "--on", "2027-01-01")) == 2000
assert len(run(1, "clashes")) > 2000
assert sum(line.startswith("N") for line in run(1, "check")) == 10_000
assert run(0, "compare")[-1].endswith("Disagreements: 0.")

# The first 2,000 of these have deals, and each is named twice.
Path("books.txt").write_text("".join(f"Book {number % 20_000}\n" for number in range(40_000)))
assert sum(line.startswith("Book") for line in run(0, "available", "--on", "2027-01-01")) == 20_000
assert sum(line.startswith("N") for line in run(1, "check")) == 10_000
Path("books.txt").unlink()

with open("regions.txt", "a") as regions:
    print("countries ISLES = GB IE", file=regions)
assert run(0, "record", "--from", "2027-01-01") == ["2027-01-01 countries ISLES = GB IE"]


def processor_seconds_to_list():
    before = resource.getrusage(resource.RUSAGE_CHILDREN).ru_utime
    run(0, "available", "--on", "2027-01-01")
    return resource.getrusage(resource.RUSAGE_CHILDREN).ru_utime - before


# Sixty more regions mustn't make the list much slower, even if each deal has its own countries.
WORLD = next(line for line in open("regions.txt") if "WORLD" in line).split()[3:]
with open("deals.txt", "w") as deals:
    for number in range(10_000):
        countries = rng.choice(["{}", "WORLD ex ({})"]).format(", ".join(rng.sample(WORLD, rng.randint(1, 20))))
        print(
            f"D{number} | Book {number % 500} | Buyer | 2020-03-01 | 2020-06-01.. | exclusive"
            f" | {rng.choice(LANGUAGES)} | {countries} | {rng.choice(EDITIONS)}",
            file=deals,
        )

with_few_regions = processor_seconds_to_list()
with open("regions.txt", "a") as regions:
    for number in range(60):
        print(f"countries R{number} =", *rng.sample(WORLD, 30), file=regions)
with_many_regions = processor_seconds_to_list()
assert with_many_regions < 4 * with_few_regions, (with_many_regions, with_few_regions)
