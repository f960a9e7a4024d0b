#!/usr/bin/env python3
"""Checks that punctuation or an accent in a title never gets a sold right offered, or a clash missed.

Each title is built from a stem and a mark, so which ones are near is known without comparing them.
"""

import random
import re
import sys
import unicodedata
from collections import Counter, namedtuple
from pathlib import Path

sys.dont_write_bytecode = True
from one_right import EXCLUSIVE, deal_line, run, set_up, write

CHARS = [chr(code) for code in range(sys.maxunicode + 1)]
PUNCTUATION = [c for c in CHARS if unicodedata.category(c).startswith("P")] + list("`´ʼʻ❛~−")

# U+034F is invisible, so it doesn't make a second book in the first place.
ACCENTS = [c for c in CHARS[0x300:0x370] if c != "\u034f"]

# No two of these are near.
STEMS = ["salt sea", "salt sea+", "salt seas", "salt sea 2", "कल", "कुल", "かき", "がき"]

TERMS = [EXCLUSIVE, "2020-01-01.. | non-exclusive", "2020-01-01..2020-12-31 | exclusive"]

# Deals with the same stem and the same mark are for one book.
Deal = namedtuple("Deal", "title stem mark terms", defaults=[EXCLUSIVE])

set_up()


def check(deals):
    """Returns whether the office has near titles."""
    write("deals.txt", [deal_line(f"D{at}", deal.title, deal.terms) for at, deal in enumerate(deals)])
    books = {}
    for at, deal in enumerate(deals):
        books.setdefault(deal.stem, {}).setdefault(deal.mark, f'"{deal.title}" (D{at})')
    near = ["  " + ", ".join(marked.values()) for marked in books.values() if len(marked) > 1]

    available, clashes = run("available", "--on", "2027-01-01"), run("clashes")
    if near:
        for done in [available, clashes, run("available", "--title", deals[0].title)]:
            assert (done.returncode, done.stdout) == (2, ""), (near[0], done.args)
            assert done.stderr.splitlines()[1:-1] == near, (near, done.stderr)
    else:
        unsold = set(books) - {deal.stem for deal in deals if deal.terms == EXCLUSIVE}
        assert (available.returncode, available.stdout.count("ALL | WORLD | ALL")) == (0, len(unsold)), available
        sales = Counter(deal.stem for deal in deals if not deal.terms.endswith("non-exclusive"))
        pairs = sum(count * (count - 1) // 2 for count in sales.values())
        assert (clashes.returncode, clashes.stdout.count("both hold")) == (min(pairs, 1), pairs), clashes
    return bool(near)


def check_new_books(deals, books):
    """Lists the titles of `books` beside `deals`, which has no near titles. Returns whether it's refused."""
    assert not check(deals)
    write("books.txt", [book.title for book in books])
    done = run("available", "--on", "2027-01-01")
    Path("books.txt").unlink()

    firsts = {deal.stem: (at, deal) for at, deal in reversed(list(enumerate(deals)))}
    near, new = [], {}
    for number, book in enumerate(books, 1):
        at, deal = firsts.get(book.stem, (None, None))
        if not deal:
            new.setdefault((book.stem, book.mark), book.title)
        elif deal.mark != book.mark:
            near.append(f'  "{deal.title}" (D{at}), "{book.title}" (books.txt:{number})')
    if near:
        assert (done.returncode, done.stdout, done.stderr.splitlines()[1:-1]) == (2, "", near), done
    else:
        added = "".join(f"\n{title}\n  ALL | WORLD | ALL\n" for title in new.values())
        assert (done.returncode, done.stdout) == (0, run("available", "--on", "2027-01-01").stdout + added), done
    return bool(near)


def random_office(rng):
    # A mark goes before the stem, after its first letter or at its end.
    marks = [("", "", ""), (rng.choice(PUNCTUATION), "", ""), ("", rng.choice(ACCENTS), "")]
    marks.append(("", rng.choice(ACCENTS), rng.choice(PUNCTUATION)))
    marks = rng.sample(marks, rng.randint(1, len(marks)))
    deals = []
    for stem in rng.choices(STEMS, k=rng.randint(1, 12)):
        before, inside, after = mark = rng.choice(marks)
        letters = rng.choice([stem, stem.upper(), stem.replace(" ", "")])
        title = unicodedata.normalize(rng.choice(["NFC", "NFD"]), before + letters[0] + inside + letters[1:] + after)
        deals.append(Deal(title, stem, mark, rng.choice(TERMS)))
    return deals


outcomes = Counter(check(random_office(random.Random(seed))) for seed in range(150))
assert outcomes[True] > 30 and outcomes[False] > 30, outcomes

outcomes = Counter()
for seed in range(40):
    first, *others = random_office(random.Random(seed))
    outcomes[check_new_books([first], others)] += 1
assert outcomes[True] > 5 and outcomes[False] > 5, outcomes

# One office has a pair of titles for each mark, and for each letter that has an accent in it.
# The dot on an i doesn't make a second book either.
pairs = [("ab", f"a{mark}b") for mark in PUNCTUATION + ACCENTS]
for letter in (c for c in CHARS if c.isalpha() and c != "İ"):
    if parts := re.fullmatch("(.)[\u0300-\u036f]+", unicodedata.normalize("NFD", letter)):
        pairs.append((parts[1], letter))
assert check([Deal(f"{stem} {title}", stem, title) for stem, pair in enumerate(pairs) for title in pair])
assert check_new_books(*([Deal(f"{stem} {pair[side]}", stem, side) for stem, pair in enumerate(pairs)] for side in [0, 1]))
