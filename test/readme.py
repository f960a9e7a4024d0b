#!/usr/bin/env python3
"""Checks that each example in README.md runs as shown."""

import os
import re
import shlex
import subprocess
import textwrap
from pathlib import Path

TOP = Path(__file__).resolve().parent.parent

# An example's output runs up to the next command, or the next line that isn't indented.
examples = re.findall(r"(?m)^    \$ out/rights (.*)\n((?:    [^$].*\n|\n)*)", (TOP / "README.md").read_text("utf-8"))
assert examples
for arguments, shown in examples:
    done = subprocess.run([os.environ["PROGRAM"], *shlex.split(arguments)], cwd=TOP, capture_output=True, text=True)
    assert (done.stdout, done.stderr) == (textwrap.dedent(shown).rstrip() + "\n", ""), done
