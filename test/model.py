#!/usr/bin/env python3
"""Writes random offices with the Python writer, and checks each report against a slow model.

The model asks about one right on one day at a time, and shares no code with the program.
"""

import os
import random
import re
import subprocess
import sys
import tempfile
from collections import Counter
from concurrent.futures import ProcessPoolExecutor
from copy import copy
from dataclasses import replace
from datetime import date, timedelta
from functools import cache
from itertools import combinations, permutations, product
from pathlib import Path

sys.dont_write_bytecode = True
sys.path.insert(0, str(Path(__file__).resolve().parent.parent / "legacy"))
from rights_codes import EVERYTHING, Deal, Term, read_regions, read_terms, write_deal

TOP = Path.cwd()

# An office lists only some of these at a time.
CODES = {
    "languages": ["cy", "de", "en", "fr"],
    "countries": ["AT", "BE", "CH", "DE", "FR", "GB", "IE", "US"],
    "editions": ["print", "ebook", "audio", "film"],
}
REGIONS = {"languages": ["L1", "L2"], "countries": ["R1", "R2", "R3"], "editions": ["E1", "E2"]}
NEVER_LISTED = "other"

# Each of these has a book's number in it.
SPELLINGS = ["'Tis {}", "‘TIS  {}", "’T\u200bis\u00a0{}"]

# There are few days, so that signings, definitions and last days often fall on the same one.
DAYS = [date(2020, 2, 26) + timedelta(days) for days in range(8)]

# Random files could miss these cases, so some office has to reach each one.
CASES = [
    "a dropped code that's held through WORLD or ALL",
    "several dropped codes that a deal leaves out",
    "a recorded region that a new deal would misread",
    "a successor that may be sold twice",
    "a code that was dropped before signing",
    "a clash over unrecorded codes alone",
    "a clash over dropped codes alone",
    "several dropped codes in a line",
    "the verdict blocked",
    "the verdict unknown title",
    "the verdict contested",
    "the verdict clear",
    "the verdict contested for a new book",
    "the verdict clear for a new book",
    "an offer that a later start unblocks",
    "several dropped codes that an offer wants",
    "a note under a clear offer",
    "advice that was followed",
    "a refusal for a lost code alone",
    "a refusal for a later definition",
    "a refusal for a deal",
    "a retired region",
    "an edit that applies later than was asked",
]

# How often the offices reached each case.
reached = Counter()


def start(*arguments):
    return subprocess.run([os.environ["PROGRAM"], *arguments, "."], capture_output=True, encoding="utf-8")


def run(*arguments):
    done = start(*arguments)
    assert done.stderr == "", done.stderr
    return done.returncode, done.stdout.splitlines()


def book_number(title):
    return title[-1]


def definition_line(since, kind, name, codes):
    return " ".join([str(since), kind, name, "=", *codes])


class Office:
    def __init__(self, rng):
        self.rng = rng
        self.history = []
        for kind in CODES:
            for since in rng.choices(DAYS, k=rng.randint(1, 2)):
                self.history.append((since, kind, EVERYTHING[kind], self.some_of(CODES[kind], at_least=2)))

            # A region may start late or be retired, and a code may once have taken in others.
            codes = self.ever_listed(kind)
            for name in [*REGIONS[kind], rng.choice(codes)]:
                for since in [DAYS[0], *rng.choices(DAYS, k=3)][rng.randrange(2):rng.randint(1, 4)]:
                    self.history.append((since, kind, name, self.some_of(codes) if rng.random() < 0.8 else []))
        rng.shuffle(self.history)
        self.set_history(self.history)
        self.save("history.txt", [definition_line(*definition) for definition in self.history])

        self.today = {key: codes for key, codes in self.latest().items() if key[1] not in CODES[key[0]]}
        self.save_today()
        self.deals, self.titles = [], []
        self.sign_deals(30, DAYS[:rng.randint(1, len(DAYS))])

    def set_history(self, history):
        """Remembers each name's meaning until the history changes, since most of the time goes there."""
        self.history, self.meaning = history, cache(self.look_up)

    def save(self, name, lines):
        """Writes the lines among blank ones and comments, as one editor or another would."""
        rng = self.rng
        lines = [each for line in lines for each in [*rng.choice([[], [], [" "], ["#"], [f"# {line}"]]), line]]
        ending = rng.choice(["\n", "\r\n"])
        Path(name).write_bytes((rng.choice(["", "\ufeff"]) + ending.join(lines) + rng.choice(["", ending])).encode())

    def save_today(self):
        for kind, name in list(self.today):
            self.today[kind, name] = [code for code in self.today[kind, name] if code in self.listed_today(kind)]
        self.today = {key: codes for key, codes in self.today.items() if codes}
        self.save("regions.txt", [f"{kind} {name} = {' '.join(codes)}" for (kind, name), codes in self.today.items()])

    def edit_today(self):
        """Adds and drops codes, and adds, changes and retires regions."""
        rng = self.rng
        for kind in CODES:
            if rng.random() < 0.6:
                self.today[kind, EVERYTHING[kind]] = self.some_of(CODES[kind], at_least=2)
            if rng.random() < 0.6:
                members = self.some_of(self.listed_today(kind)) if rng.random() < 0.6 else []
                self.today[kind, rng.choice(REGIONS[kind])] = members
        self.save_today()

    def drop_a_code(self):
        kind = self.rng.choice(list(CODES))
        self.today[kind, EVERYTHING[kind]] = self.listed_today(kind)[1:]
        self.save_today()

    def sign_deals(self, count, days):
        for _ in range(count):
            self.deals.append(self.random_deal(f"D{len(self.deals)}", self.rng.choice(days)))
        self.save("deals.txt", [write_deal(deal) for deal in self.deals])

    def list_books(self, rng):
        """Writes a books.txt with old books, new ones and repeats. It leaves the office's random numbers alone."""
        self.titles = [rng.choice(SPELLINGS).format(rng.randrange(3, 8)) for _ in range(rng.randint(0, 6))]
        writer = copy(self)
        writer.rng = rng
        writer.save("books.txt", [rng.choice(["{}", " {}\t"]).format(title) for title in self.titles])

    def some_of(self, codes, at_least=1):
        return self.rng.sample(codes, self.rng.randint(at_least, len(codes)))

    def random_terms(self, kind, signed, levels=3):
        rng, terms = self.rng, []
        regions = [name for name in REGIONS[kind] if self.meaning(kind, name, signed)]
        for _ in range(rng.randint(1, 2)):
            name = rng.choice(rng.choice([self.ever_listed(kind), regions, None]) or [EVERYTHING[kind]])
            has_exceptions = levels > 0 and rng.random() < 0.5
            terms.append(Term(name, self.random_terms(kind, signed, levels - 1) if has_exceptions else ()))
        return terms

    def random_deal(self, id, signed, books=5):
        rng = self.rng
        first, last = sorted(rng.choices(DAYS, k=2))
        return Deal(
            id, rng.choice(SPELLINGS).format(rng.randrange(books)), "Buyer", signed, first, rng.choice([last, last, None]),
            rng.random() < 0.8, *(self.random_terms(kind, signed) for kind in CODES),
        )

    def listed_today(self, kind):
        return self.today[kind, EVERYTHING[kind]]

    def ever_listed(self, kind):
        lists = [codes for _, *key, codes in self.history if key == [kind, EVERYTHING[kind]]]
        return sorted({code for codes in lists for code in codes})

    def latest(self, day=date.max):
        """Returns the members of each region that's in force on `day`."""
        in_order = sorted(self.history, key=lambda definition: definition[0])
        members = {(kind, name): codes for since, kind, name, codes in in_order if since <= day}
        return {key: codes for key, codes in members.items() if codes}

    def look_up(self, kind, name, day):
        if name == EVERYTHING[kind]:
            return {*CODES[kind], NEVER_LISTED}
        return set(self.latest(day).get((kind, name), [name] if name in self.ever_listed(kind) else []))

    def meaning_today(self, kind, name):
        return set(self.today.get((kind, name), [name] if name in self.listed_today(kind) else []))

    def covers(self, kind, terms, code, signed):
        return any(
            code in self.meaning(kind, term.name, signed) and not self.covers(kind, term.exceptions, code, signed)
            for term in terms
        )

    def codes(self, deal):
        """Returns the deal's languages, countries and editions, or None if it has an unknown name."""
        if not all(self.meaning(kind, name, deal.signed) for kind, name in names_in(deal)):
            return None
        return [
            {code for code in [*CODES[kind], NEVER_LISTED] if self.covers(kind, getattr(deal, kind), code, deal.signed)}
            for kind in CODES
        ]

    def days_held(self, deal):
        return [day for day in DAYS if deal.is_exclusive and deal.first_day <= day <= (deal.last_day or day)]

    def held(self, deal):
        """Returns each (language, country, edition, day) that the deal holds exclusively."""
        return set(product(*self.codes(deal), self.days_held(deal)))

    def live_codes(self, kind, deal):
        """Returns the codes that the deal names, and those that were listed at signing or since."""
        everything = (kind, EVERYTHING[kind])
        later = [codes for since, *key, codes in self.history if tuple(key) == everything and since > deal.signed]
        named = [self.meaning(*key, deal.signed) for key in names_in(deal) if key[0] == kind and key != everything]
        return set(self.listed_today(kind)).union(self.latest(deal.signed).get(everything, []), *later, *named)

    def clashable_codes(self, deal):
        return [codes & self.live_codes(kind, deal) for kind, codes in zip(CODES, self.codes(deal))]

    def doubtful_codes(self, kind, deal):
        """Returns the dropped codes that the deal could clash over, unless it has every possible successor."""
        codes, listed = self.codes(deal)[list(CODES).index(kind)], set(self.listed_today(kind))
        if all(successor in codes for successor in [*listed, NEVER_LISTED]):
            return set()
        dropped = (codes & self.live_codes(kind, deal)) - listed
        reached["a dropped code that's held through WORLD or ALL"] += bool(dropped) and NEVER_LISTED in codes
        return dropped

    def is_affected(self, deal):
        return any(
            name != EVERYTHING[kind] and self.meaning(kind, name, deal.signed) != self.meaning_today(kind, name)
            for kind, name in names_in(deal)
        )

    def unrecorded(self):
        latest = self.latest()
        return {
            key: self.today.get(key, [])
            for key in {*latest, *self.today}
            if set(latest.get(key, [])) != set(self.today.get(key, []))
        }


def names_in(deal):
    def names(terms):
        return [name for term in terms for name in [term.name, *names(term.exceptions)]]

    return [(kind, name) for kind in CODES for name in names(getattr(deal, kind))]


def check_expand(office):
    code, lines = run("expand")
    assert code == 0 and len(lines) == len(office.deals)
    for line, deal in zip(lines, office.deals):
        fields = line.split(" | ")
        assert fields[:6] == write_deal(deal).split(" | ")[:6]
        for kind, text, codes in zip(CODES, fields[6:], office.codes(deal), strict=True):
            names = {code: {code} for code in CODES[kind]}
            names |= {EVERYTHING[kind]: {*CODES[kind], NEVER_LISTED}, "nothing": set()}
            assert read_terms(text, {name: frozenset(each) for name, each in names.items()}) == codes, line


def check_deal_notes(office, deals, notes, report_day):
    """A note names each dropped code whose successor a current deal may be wrongly taken to hold, or not to."""
    expected = []
    for deal in deals:
        if (deal.last_day or report_day) < report_day:
            continue
        if not deal.is_exclusive:
            expected.append(f"{deal.id} is non-exclusive, and runs {deal.first_day}..{deal.last_day or ''}")
            continue

        held, left_out = [], []
        for kind, codes in zip(CODES, office.codes(deal)):
            held += office.doubtful_codes(kind, deal)
            if NEVER_LISTED in codes:
                left_out += sorted(set(CODES[kind]) - set(office.listed_today(kind)) - codes)
        if held:
            expected.append((deal.id, sorted(held)))
        if left_out:
            reached["several dropped codes that a deal leaves out"] += len(left_out) > 1
            advice = "Check whether a successor is still for sale"
            expected.append(f"{deal.id} leaves out {', '.join(left_out)}, no longer listed. {advice}")

    def in_any_order(note):
        holds = re.fullmatch(r"(\w+) holds (.+), no longer listed. Check any successor before you sell it", note)
        return (holds[1], sorted(holds[2].split(", "))) if holds else note

    assert list(map(in_any_order, notes)) == expected, (notes, expected)


def check_heading_notes(office, notes, report_day):
    # The harm: a deal for a row is signed on that day or later, reads a region differently, and nobody is told.
    for kind, name in office.today:
        days = [report_day, *(since for since, *_ in office.history if since > report_day)]
        if name != EVERYTHING[kind] and any(office.meaning(kind, name, day) != office.meaning_today(kind, name) for day in days):
            reached["a recorded region that a new deal would misread"] += (kind, name) not in office.unrecorded()
            assert re.search(rf"\b{name}\b", " ".join(notes)), f"no warning of {kind} {name} on {report_day}"

    if office.unrecorded():
        assert notes and notes.pop(0).startswith("note: no deal follows the edits to "), notes
    last_days = {(kind, name): since for since, kind, name, _ in sorted(office.history)}
    assert notes == [
        f"note: the last definition of {kind} {name} applies only from {last_days[kind, name]}."
        " Spell it out in a deal signed earlier"
        for kind, name in office.today
        if name != EVERYTHING[kind] and last_days.get((kind, name), report_day) > report_day
    ], notes


def check_available(office, report_day):
    regions = read_regions(Path("regions.txt").read_text("utf-8-sig"))
    code, lines = run("available", "--on", str(report_day))
    assert code == 0
    check_heading_notes(office, lines[1:lines.index("")], report_day)
    listed, notes = {}, {}
    for previous, line in zip(lines, lines[1:]):
        if previous == "":
            assert book_number(line) not in listed, line
            rights = listed[book_number(line)] = []
            book_notes = notes[book_number(line)] = []
        elif line.startswith("  note: "):
            book_notes.append(line.removeprefix("  note: "))
        elif line.startswith("  ") and "|" in line:
            rights += product(*(read_terms(text, regions[kind]) for kind, text in zip(CODES, line.split("|"))))

    titles = {}
    for title in [deal.title for deal in office.deals] + office.titles:
        titles.setdefault(book_number(title), title)
    # A book is spelled as in the first line that names it.
    printed = [line for previous, line in zip(lines, lines[1:]) if previous == ""]
    assert printed == list(titles.values()), (printed, titles)

    expected = {book: set(product(*map(office.listed_today, CODES))) for book in titles}
    for deal in office.deals:
        expected[book_number(deal.title)] -= {held[:3] for held in office.held(deal) if held[3] >= report_day}
    assert {book: sorted(rights) for book, rights in listed.items()} == {
        book: sorted(rights) for book, rights in expected.items()
    }
    for book in notes:
        check_deal_notes(office, [deal for deal in office.deals if book_number(deal.title) == book], notes[book], report_day)


def check_clash_notes(office, notes):
    """There's a note for each pair that would clash if some listed code succeeded each dropped one."""
    at_risk, holds_dropped = {}, {}
    for deal in office.deals:
        dropped = {kind: office.doubtful_codes(kind, deal) for kind in CODES}
        holds_dropped[deal.id] = set().union(*dropped.values())
        reach = [
            [code for code in office.listed_today(kind) if code in codes or dropped[kind]]
            for kind, codes in zip(CODES, office.codes(deal))
        ]
        at_risk[deal.id] = set(product(*reach, office.days_held(deal)))

    expected = [
        (a.id, sorted(holds_dropped[a.id]), b.id)
        for a, b in permutations(office.deals, 2)
        if book_number(a.title) == book_number(b.title) and holds_dropped[a.id] and at_risk[a.id] & at_risk[b.id]
    ]
    reached["a successor that may be sold twice"] += len(expected)
    if office.unrecorded():
        assert notes and notes.pop(0).startswith("note: no deal follows the edits to "), notes

    noted = []
    for note in notes:
        pattern = r"note: .*\d: (\w+) holds (.+), no longer listed. Check any successor against (.+)"
        id, codes, rivals = re.fullmatch(pattern, note).groups()
        noted += [(id, sorted(codes.split(", ")), rival) for rival in rivals.split(", ")]
    assert sorted(noted) == sorted(expected)


def check_clashes(office):
    recorded = set(product(*map(office.ever_listed, CODES), DAYS))
    current = set(product(*map(office.listed_today, CODES), DAYS))
    known = set(product(*(office.ever_listed(kind) + office.listed_today(kind) for kind in CODES), DAYS))
    held = {}
    for deal in office.deals:
        live = set(product(*(office.live_codes(kind, deal) for kind in CODES), DAYS))
        reached["a code that was dropped before signing"] += bool(office.held(deal) & known - live)
        held[deal.id] = office.held(deal) & live
    expected = {
        (a.id, b.id): held[a.id] & held[b.id]
        for a, b in combinations(office.deals, 2)
        if book_number(a.title) == book_number(b.title) and held[a.id] & held[b.id]
    }
    reached["a clash over unrecorded codes alone"] += sum(not shared & recorded for shared in expected.values())
    reached["a clash over dropped codes alone"] += sum(not shared & current for shared in expected.values())
    code, lines = run("clashes")
    check_clash_notes(office, [line for line in lines if line.startswith("note: ")])
    lines = [line for line in lines if not line.startswith("note: ")]
    if not expected:
        assert (code, lines) == (0, ["No clashes."])
        return

    reported = []
    for line in lines:
        pattern = r".*\d: (\w+) \(Buyer\) and (\w+) \(Buyer\) both hold (\w+) \| (\w+) \| (\w+) on (.+)"
        a, b, *right, day = re.fullmatch(pattern, line).groups()
        assert (*right, date.fromisoformat(day)) in expected[a, b], line
        assert date.fromisoformat(day) == min(each[3] for each in expected[a, b]), line
        reported.append((a, b))
    assert code == 1 and sorted(reported) == sorted(expected)


def check_selling_the_list(office, report_day):
    """The harm: somebody sells each row just as it's listed, and is then told of a clash."""
    before = run("clashes")[1]
    _, lines = run("available", "--on", str(report_day))
    with open("deals.txt", "a", encoding="utf-8") as deals:
        for number, (previous, line) in enumerate(zip(lines, lines[1:])):
            if previous == "":
                title = line
            elif line.startswith("  ") and "|" in line:
                print(f"\nN{number} | {title} | Buyer | {report_day} | {report_day}.. | exclusive | {line}", file=deals)

    def without_notes(lines):
        return [line for line in lines if not line.startswith("note: ")]

    assert without_notes(run("clashes")[1]) == without_notes(before)
    assert not any("|" in line for line in run("available", "--on", str(report_day))[1][1:])


def days_of(deal):
    """The day after DAYS stands for all the later ones."""
    return {day for day in [*DAYS, DAYS[-1] + timedelta(1)] if deal.first_day <= day <= (deal.last_day or day)}


def read_row(office, text):
    """Returns a row's rights. A code that has left today's list has to follow the others, in sorted order."""
    regions, fields = read_regions(Path("regions.txt").read_text("utf-8-sig")), []
    for kind, field in zip(CODES, text.split(" | "), strict=True):
        parts, dropped = field.split(", "), []
        while parts and parts[-1] in set(CODES[kind]) - set(office.listed_today(kind)):
            dropped.insert(0, parts.pop())
        assert dropped == sorted(dropped), text
        reached["several dropped codes in a line"] += len(dropped) > 1
        fields.append([*(read_terms(", ".join(parts), regions[kind]) if parts else []), *dropped])
    return sorted(product(*fields))


def notes_if_held(offers):
    """Returns what `available` would say that each offer holds, were it a current exclusive deal, as "wants"."""
    text = Path("deals.txt").read_bytes()
    deals = [replace(offer, is_exclusive=True, last_day=None) for offer in offers]
    Path("deals.txt").write_text("\n".join(map(write_deal, deals)), "utf-8")
    lines = run("available")[1]
    Path("deals.txt").write_bytes(text)
    return {line.split()[1]: line.replace(" holds ", " wants ") for line in lines if " holds " in line}


def check_block(office, offer, offers, rights, own_notes, lines):
    """Returns the offer's verdict. `rights` has those that each deal and offer could clash over."""

    def meets(other, offer):
        return (
            other.id != offer.id and book_number(other.title) == book_number(offer.title)
            and (other.is_exclusive or offer.is_exclusive)
            and rights[other.id] & rights[offer.id] and days_of(other) & days_of(offer)
        )

    def holders(offer):
        return [deal for deal in office.deals if deal.is_exclusive and meets(deal, offer)]

    deals = [deal for deal in office.deals if book_number(deal.title) == book_number(offer.title)]
    met = [(deal, "holds" if deal.is_exclusive else "shares") for deal in deals if meets(deal, offer)]
    met += [(other, "wants") for other in offers if meets(other, offer)]
    is_new = not deals and book_number(offer.title) in map(book_number, office.titles)
    verdict = "blocked" if holders(offer) else "unknown title" if not (deals or is_new) else "contested" if met else "clear"
    reached[f"the verdict {verdict}{' for a new book' * is_new}"] += 1
    assert lines.pop(0) == f"{offer.id} (Buyer) for {offer.title}: {verdict}"

    held = set()
    for other, verb in met:
        who, row = lines.pop(0).split(f" {verb} ")
        assert who == f"  {other.id} (Buyer, {other.first_day}..{other.last_day or ''})"
        assert read_row(office, row) == sorted(rights[other.id] & rights[offer.id]), row
        if verb == "holds":
            held.update(read_row(office, row))

    if verdict == "blocked":
        free = []
        while lines and lines[0].startswith("  free: "):
            free += read_row(office, lines.pop(0).removeprefix("  free: "))
        listed = set(product(*office.codes(offer))) & set(product(*map(office.listed_today, CODES)))
        assert sorted(free) == sorted(listed - held)
        assert free or lines.pop(0) == "  nothing is free"

        starts = [day for day in days_of(offer) if not holders(replace(offer, first_day=day))]
        reached["an offer that a later start unblocks"] += bool(starts)
        assert not starts or lines.pop(0) == f"  unblocked if it starts on {min(starts)}"

    if offer.id in own_notes:
        reached["several dropped codes that an offer wants"] += "," in own_notes[offer.id].split(", no longer")[0]
        assert lines.pop(0) == own_notes[offer.id]

    noted = [deal for deal in deals if deal.is_exclusive and days_of(deal) & days_of(offer)]
    assert all(line.startswith("  note: ") for line in lines), lines
    reached["a note under a clear offer"] += verdict == "clear" and bool(lines)
    check_deal_notes(office, noted, [line.removeprefix("  note: ") for line in lines], date.min)
    return verdict


def check_signing(office, clear):
    """The harm: somebody signs every clear offer, and has then sold a right twice."""
    signed = {offer.id for offer in clear}
    deals = {deal.id: deal for deal in office.deals + clear}
    text = Path("deals.txt").read_bytes()

    # With every deal made exclusive, `clashes` shows the overlaps with shared rights too.
    office.save("deals.txt", [write_deal(replace(deal, is_exclusive=True)) for deal in deals.values()])
    for pair in clashing_pairs():
        assert signed.isdisjoint(pair) or not any(deals[id].is_exclusive for id in pair), pair
    Path("deals.txt").write_bytes(text)


def check_offers(office, rng):
    # Offers have their own random numbers, so that they don't change the office's later steps.
    office = copy(office)
    office.rng = rng

    # The last book has no deal, but may be in books.txt. Many offers are signed after the last edit, as they would be at a fair.
    days = rng.choices(DAYS + [DAYS[-1] + timedelta(1)] * 4, k=20)
    offers = [office.random_deal(f"O{number}", signed, books=6) for number, signed in enumerate(days)]
    office.save("offers.txt", [write_deal(offer) for offer in offers])
    if office.unrecorded():
        done = start("check")
        assert (done.returncode, done.stdout) == (2, "") and "run `rights record`" in done.stderr, done
        return

    rights = {deal.id: set(product(*office.clashable_codes(deal))) for deal in office.deals + offers}
    code, lines = run("check")
    own_notes, clear = notes_if_held(offers), []
    for offer, block in zip(offers, "\n".join(lines).split("\n\n"), strict=True):
        if check_block(office, offer, offers, rights, own_notes, block.split("\n")) == "clear":
            clear.append(offer)
    assert code == (0 if clear == offers else 1)
    check_signing(office, clear)


def check_compare(office):
    code, lines = run("compare")
    assert code == 0, lines
    assert [line.split(":")[0] for line in lines[:-1]] == [deal.id for deal in office.deals if office.is_affected(deal)]


def check_advice(office, message, added):
    """The harm: somebody does as the refusal says, and a deal under the new regions is still misread."""
    assert "later --from" in message and "history.txt" in message, message
    shown = [line for line in message.splitlines() if re.match(r"\d{4}-", line)]
    assert sorted(shown) == sorted(definition_line(*definition) for definition in added), message

    text = Path("history.txt").read_bytes()
    Path("history.txt").write_bytes(text + "\n".join(["", *shown]).encode())
    if all(map(office.codes, office.deals)):
        reached["advice that was followed"] += 1
        check_expand(office)
    else:
        # A deal names a region that the lines retire.
        assert start("expand").returncode == 2
    Path("history.txt").write_bytes(text)


def clashing_pairs():
    return set(re.findall(r"(\w+) \(Buyer\) and (\w+) \(Buyer\)", "\n".join(run("clashes")[1])))


def check_record(office, since):
    """The edits are saved, unless they'd change a deal or a later definition would hide them."""
    text, history, codes = Path("history.txt").read_bytes(), office.history, list(map(office.codes, office.deals))
    clashable, pairs = list(map(office.clashable_codes, office.deals)), clashing_pairs()
    added = [(since, *key, members) for key, members in office.unrecorded().items()]
    office.set_history(history + added)
    is_superseded = bool(office.unrecorded())
    would_change = codes != list(map(office.codes, office.deals))
    if not would_change:
        after = map(office.clashable_codes, office.deals)
        would_change = any(had - has for fields in zip(clashable, after) for had, has in zip(*fields))
        reached["a refusal for a lost code alone"] += would_change and not is_superseded
    reached["a refusal for a later definition"] += is_superseded
    reached["a refusal for a deal"] += would_change and not is_superseded

    done = start("record", "--from", str(since))
    assert pairs <= clashing_pairs(), "record made a clash disappear"
    if is_superseded or would_change:
        assert done.returncode == 2 and ("later definition" if is_superseded else "would change") in done.stderr
        assert Path("history.txt").read_bytes() == text
        if not is_superseded:
            check_advice(office, done.stderr, added)
        office.set_history(history)
    else:
        reached["a retired region"] += sum(not members for *_, members in added)
        last_days = {(kind, name): day for day, kind, name, _ in sorted(office.history) if day > since}
        notes = [
            f"note: the last definition of {kind} {name} applies only from {day}. To backdate it, edit history.txt"
            for (kind, name), day in last_days.items()
        ]
        lines = [definition_line(*definition) for definition in added]
        expected = sorted(notes + (lines or ["Nothing was added." if notes else "The history is up to date."]))
        assert (done.returncode, sorted(done.stdout.splitlines())) == (0, expected), done
        assert Path("history.txt").read_bytes().startswith(text)

        # The harm: a deal that's signed from that day doesn't follow today's list, and nobody is told.
        for day in [since, *(each for each, *_ in office.history if each > since)]:
            in_force = office.latest(day)
            for kind, name in {*in_force, *office.today}:
                if set(in_force.get((kind, name), [])) != set(office.today.get((kind, name), [])):
                    reached["an edit that applies later than was asked"] += 1
                    assert f" {kind} {name} applies only from " in done.stdout, (kind, name, day, done)


def check_reports(office):
    check_expand(office)
    check_available(office, office.rng.choice(DAYS))
    check_clashes(office)
    check_compare(office)


def check_office(seed):
    """Works in a folder of its own, and returns the cases that it reached."""
    reached.clear()
    os.chdir(tempfile.mkdtemp(prefix=f"seed-{seed}-", dir=TOP))
    office = Office(random.Random(seed))
    check_reports(office)

    # The model's deals ignore these edits, so the program's have to, before they're recorded and after.
    expanded = run("expand")
    office.edit_today()
    check_reports(office)
    offers_rng = random.Random(f"offers {seed}")
    check_offers(office, offers_rng)
    later = DAYS[-1] + timedelta(1)
    check_record(office, office.rng.choice(DAYS[-3:]))
    check_record(office, later)
    check_record(office, office.rng.choice(DAYS))
    assert not office.unrecorded() and run("expand") == expanded

    office.sign_deals(5, [later])
    if seed % 4:
        office.list_books(random.Random(f"books {seed}"))
    check_reports(office)
    for _ in range(4):
        check_offers(office, offers_rng)
    check_selling_the_list(office, later)

    # These deals are entered on the day of an edit, before it's recorded.
    office.edit_today()
    office.sign_deals(5, [later + timedelta(1)])
    check_record(office, later + timedelta(1))

    # So are these, but the edit only drops a code, which may change nothing that `expand` shows.
    check_record(office, later + timedelta(2))
    office.drop_a_code()
    office.sign_deals(3, [later + timedelta(3)])
    check_record(office, later + timedelta(3))
    return reached


if __name__ == "__main__":
    with ProcessPoolExecutor(4) as pool:
        for seed, cases in enumerate(pool.map(check_office, range(40))):
            print("passed seed", seed, flush=True)
            reached.update(cases)
    print(dict(reached))
    missed = [case for case in CASES if not reached[case]]
    assert not missed, f"no office reached: {'; '.join(missed)}"
    assert set(reached) == set(CASES), f"CASES lacks: {'; '.join(set(reached) - set(CASES))}"
