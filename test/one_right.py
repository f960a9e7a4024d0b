"""An office with just one right to sell in each book, for the tests of titles."""

import os
import subprocess
from pathlib import Path

REGIONS = ["languages ALL = de", "countries WORLD = DE", "editions ALL = print"]
EXCLUSIVE = "2020-01-01.. | exclusive"


def write(name, lines):
    Path(name).write_bytes("\n".join(lines).encode())


def set_up():
    write("regions.txt", REGIONS)
    write("history.txt", [f"2000-01-01 {line}" for line in REGIONS])


def deal_line(id, title, terms=EXCLUSIVE):
    return f"{id} | {title} | B | 2020-01-01 | {terms} | de | DE | print"


def run(*arguments):
    # Text mode would turn a stray CR into a line break.
    done = subprocess.run([os.environ["PROGRAM"], *arguments, "."], capture_output=True)
    done.stdout, done.stderr = done.stdout.decode(), done.stderr.decode()
    return done
