#!/usr/bin/env python3
"""Checks that a printed title, pasted back, names the same book, whatever characters it has."""

import re
import sys
import unicodedata

sys.dont_write_bytecode = True
from one_right import deal_line, run, set_up, write

# These are all that a field can have.
CHARS = [c for c in map(chr, range(sys.maxunicode + 1)) if c not in "\n|" and unicodedata.category(c) != "Cs"]

# Each character that may not show goes at both ends, inside an accented letter and between two dashes.
UNSEEN = [c for c in CHARS if unicodedata.category(c) in ["Cc", "Cf", "Zs", "Zl", "Zp"] or c == "\ufffd"]
TITLES = [f"{c}{number} e{c}\u0301 -{c}-{c}" for number, c in enumerate(UNSEEN)]
TITLES += [f"x{at} {''.join(CHARS[at:at + 500])}" for at in range(0, len(CHARS), 500)]

set_up()


def deals(prefix, titles):
    return [deal_line(f"{prefix}{at}", title) for at, title in enumerate(titles)]


def find(pattern, command, **files):
    """Returns what the pattern finds in the lines that the command prints."""
    for name in ["deals", "offers", "books"]:
        write(f"{name}.txt", files.get(name, []))
    done = run(command)
    return re.findall(f"(?m)^{pattern}", done.stdout + done.stderr)


def check(titles, printed):
    """The harm: somebody sells a book again under its printed title, and is told of no clash."""
    assert len(printed) == len(titles), (len(printed), len(titles))
    pairs = find(r".*: A(\d+) \(B\) and P(\d+) ", "clashes", deals=deals("A", titles) + deals("P", printed))
    missed = [(titles[at], printed[at]) for at in range(len(titles)) if (str(at), str(at)) not in pairs]
    assert not missed, f"{len(missed)} titles made a second book, such as {missed[0]!a}"


sold = deals("A", TITLES)
check(TITLES, find("\n(.+)\n", "available", deals=sold))
check(TITLES, find(r"A\d+ \| (.*) \| B \| ", "expand", deals=sold))
check(TITLES, find(r"(.*): A\d+ \(B\) and ", "clashes", deals=sold + deals("B", TITLES)))
check(TITLES, find(r"N\d+ \(B\) for (.*): blocked", "check", deals=sold, offers=deals("N", TITLES)))
check(TITLES, find(r'  "(.*)" \(A\d+\), ', "clashes", deals=sold + deals("B", [f"!{title}" for title in TITLES])))

# books.txt refuses a title with a line break in it.
new = [title for title in TITLES if not re.search("[\r\v\f\x85\u2028\u2029]", title)]
check(new, find("\n(.+)\n", "available", books=new))
