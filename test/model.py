#!/usr/bin/env python3
"""Writes random offices with the Python writer, and checks each report against a slow model.

The model asks about one right on one day at a time, and shares no code with the program.
"""

import os
import random
import re
import subprocess
import sys
from datetime import date, timedelta
from itertools import combinations, product
from pathlib import Path

sys.dont_write_bytecode = True
sys.path.insert(0, str(Path(__file__).resolve().parent.parent / "legacy"))
from rights_codes import EVERYTHING, Deal, Term, read_regions, read_terms, write_deal

CODES = {
    "languages": ["de", "en", "fr"],
    "countries": ["AT", "BE", "CH", "DE", "FR", "GB", "IE", "US"],
    "editions": ["print", "ebook", "audio"],
}
REGIONS = {"languages": ["L1"], "countries": ["R1", "R2", "R3"], "editions": ["E1"]}
RIGHTS = list(product(*CODES.values()))

# There are few days, so that signings, definitions and last days often fall on the same one.
DAYS = [date(2020, 2, 26) + timedelta(days) for days in range(8)]


def run(*arguments):
    done = subprocess.run([os.environ["PROGRAM"], *arguments, "."], capture_output=True, text=True)
    assert done.stderr == "", done.stderr
    return done.returncode, done.stdout.splitlines()


class Office:
    def __init__(self, rng):
        self.rng = rng
        self.history = [(DAYS[0], kind, EVERYTHING[kind], CODES[kind]) for kind in CODES]
        for kind, names in REGIONS.items():
            for name in names:
                for since in [DAYS[0], *rng.choices(DAYS, k=rng.randrange(3))]:
                    self.history.append((since, kind, name, self.random_members(kind)))
        rng.shuffle(self.history)
        self.deals = [self.random_deal(f"D{number}") for number in range(30)]
        self.today = {(kind, name): self.members(kind, name, DAYS[-1]) for _, kind, name, _ in self.history}

        Path("deals.txt").write_text("".join(write_deal(deal) + "\n" for deal in self.deals))
        Path("history.txt").write_text(
            "".join(f"{since} {kind} {name} = {' '.join(codes)}\n" for since, kind, name, codes in self.history)
        )
        self.save_today()

    def save_today(self):
        Path("regions.txt").write_text(
            "".join(f"{kind} {name} = {' '.join(codes)}\n" for (kind, name), codes in self.today.items())
        )

    def random_members(self, kind):
        return self.rng.sample(CODES[kind], self.rng.randint(1, len(CODES[kind])))

    def random_terms(self, kind, levels=3):
        rng, terms = self.rng, []
        for _ in range(rng.randint(1, 2)):
            name = rng.choice(rng.choice([CODES[kind], REGIONS[kind], [EVERYTHING[kind]]]))
            has_exceptions = levels > 0 and rng.random() < 0.5
            terms.append(Term(name, self.random_terms(kind, levels - 1) if has_exceptions else ()))
        return terms

    def random_deal(self, id):
        rng = self.rng
        first, last = sorted(rng.choices(DAYS, k=2))
        return Deal(
            id, f"Book {rng.randrange(5)}", "Buyer", rng.choice(DAYS), first, rng.choice([last, last, None]),
            rng.random() < 0.8, *(self.random_terms(kind) for kind in CODES),
        )

    def members(self, kind, name, day):
        for since in reversed([each for each in DAYS if each <= day]):
            for definition in reversed(self.history):
                if definition[:3] == (since, kind, name):
                    return definition[3]
        return [name]

    def covers(self, kind, terms, code, signed):
        return any(
            code in self.members(kind, term.name, signed) and not self.covers(kind, term.exceptions, code, signed)
            for term in terms
        )

    def held(self, deal):
        """Returns each (language, country, edition, day) that the deal holds exclusively."""
        codes = [
            [code for code in CODES[kind] if self.covers(kind, getattr(deal, kind), code, deal.signed)]
            for kind in CODES
        ]
        days = [day for day in DAYS if deal.first_day <= day <= (deal.last_day or day)]
        return set(product(*codes, days)) if deal.is_exclusive else set()

    def is_affected(self, deal):
        def has_changed(kind, terms):
            return any(
                set(self.members(kind, term.name, deal.signed)) != set(self.today.get((kind, term.name), [term.name]))
                or has_changed(kind, term.exceptions)
                for term in terms
            )

        return any(has_changed(kind, getattr(deal, kind)) for kind in CODES)


def check_available(office, today):
    regions = read_regions(Path("regions.txt").read_text())
    code, lines = run("available", "--on", str(today))
    listed = {}
    for line in lines:
        if line.startswith("Book"):
            rights = listed[line] = []
        elif line.startswith("  ") and "|" in line:
            rights += product(*(read_terms(text, regions[kind]) for kind, text in zip(CODES, line.split("|"))))

    expected = {deal.title: set(RIGHTS) for deal in office.deals}
    for deal in office.deals:
        expected[deal.title] -= {held[:3] for held in office.held(deal) if held[3] >= today}
    assert code == 0
    assert {title: sorted(rights) for title, rights in listed.items()} == {
        title: sorted(rights) for title, rights in expected.items()
    }


def check_clashes(office):
    held = {deal.id: office.held(deal) for deal in office.deals}
    expected = [
        (a.id, b.id) for a, b in combinations(office.deals, 2) if a.title == b.title and held[a.id] & held[b.id]
    ]
    code, lines = run("clashes")
    if not expected:
        assert (code, lines) == (0, ["No clashes."])
        return

    reported = []
    for line in lines:
        pattern = r"Book \d: (\w+) \(Buyer\) and (\w+) \(Buyer\) both hold (\w+) \| (\w+) \| (\w+) on (.+)"
        a, b, *right, day = re.fullmatch(pattern, line).groups()
        assert (*right, date.fromisoformat(day)) in held[a] & held[b], line
        reported.append((a, b))
    assert code == 1 and sorted(reported) == sorted(expected)


def check_compare(office):
    code, lines = run("compare")
    assert code == 0, lines
    assert [line.split(":")[0] for line in lines[:-1]] == [deal.id for deal in office.deals if office.is_affected(deal)]


for seed in range(40):
    print("seed", seed, flush=True)
    rng = random.Random(seed)
    office = Office(rng)
    check_available(office, rng.choice(DAYS))
    check_clashes(office)
    check_compare(office)

    # The model's deals ignore this edit, so the program's have to, before it's recorded and after.
    expanded = run("expand")
    for kind, names in REGIONS.items():
        office.today[kind, rng.choice(names)] = office.random_members(kind)
    office.save_today()
    check_available(office, rng.choice(DAYS))
    check_compare(office)
    assert run("record", "--from", str(DAYS[-1] + timedelta(1)))[0] == 0
    assert run("expand") == expanded
    check_clashes(office)
