#!/usr/bin/env python3
"""Checks that a file that can't be reached through its link is never taken for one that's absent."""

import os
import shutil
import subprocess
from pathlib import Path

EXAMPLE = Path(__file__).resolve().parent.parent / "example"
COMMANDS = ["available", "check", "clashes", "compare", "expand", "record"]
READERS = {
    "books.txt": ["available", "check"],
    "deals.txt": COMMANDS,
    "history.txt": COMMANDS,
    "offers.txt": ["check"],
    "regions.txt": [command for command in COMMANDS if command != "expand"],
}


def run(command, name=None, target=None):
    """Runs the command on the example, with `name` moved to moved.txt and linked to `target`."""
    shutil.rmtree("office", ignore_errors=True)
    office = Path(shutil.copytree(EXAMPLE, "office"))
    if name:
        shutil.copyfile(office / name, "outside.txt")
        (office / name).rename(office / "moved.txt")
        (office / name).symlink_to(target)
        (office / "broken.txt").symlink_to("missing.txt")

    names = sorted(office.iterdir())
    date = {"available": ["--on", "2027-01-09"], "record": ["--from", "2027-01-09"]}.get(command, [])
    done = subprocess.run([os.environ["PROGRAM"], command, office, *date], capture_output=True, text=True)
    return done.returncode, done.stdout, done.stderr, sorted(office.iterdir()) == names


usual = {command: run(command) for command in COMMANDS}
for name, readers in READERS.items():
    for command in readers:
        assert run(command, name, "moved.txt") == usual[command], (command, name)
        for target in ["missing.txt", "missing/file.txt", "broken.txt", name, "../outside.txt", "../missing.txt"]:
            code, output, errors, is_untouched = run(command, name, target)
            if (code, output, name in errors, is_untouched) != (2, "", True, True):
                raise SystemExit(f"{command} exited with {code} when {name} linked to {target}: {errors}")
