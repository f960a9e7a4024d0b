"""Writes lines of rights shorthand, and reads them using today's regions.

A deal is one line of nine fields:

    ID | title | buyer | signed | first day..last day | exclusive | languages | countries | editions

The last three are shorthand, such as `WORLD ex (EU ex (IE), US)`.

The reader knows only today's regions, so it misreads a deal whose regions have changed since it
was signed. The `rights` command replaces it, and keeps it to compare against.
"""

import re
from dataclasses import dataclass
from datetime import date

# The name that stands for every code of each kind.
EVERYTHING = {"languages": "ALL", "countries": "WORLD", "editions": "ALL"}

NAME = re.compile(r"[A-Za-z0-9_-]+")
TOKEN = re.compile(NAME.pattern + r"|\S", re.ASCII)
DATE = re.compile(r"\d{4}-\d\d-\d\d", re.ASCII)
SPACES = " \t\r\f"


class ShorthandError(ValueError):
    """A line can't be read or written."""


@dataclass(frozen=True)
class Term:
    """A code or a region, less the terms in `exceptions`."""

    name: str
    exceptions: tuple = ()


@dataclass(frozen=True)
class Deal:
    """The writer takes lists of Terms in the last three fields. The reader gives sets of codes."""

    id: str
    title: str
    buyer: str
    signed: date
    first_day: date
    last_day: date | None
    is_exclusive: bool
    languages: object
    countries: object
    editions: object


def write_terms(terms):
    if not terms:
        raise ShorthandError("a list needs at least one name")
    return ", ".join(_write_term(term) for term in terms)


def _write_term(term):
    if not NAME.fullmatch(term.name):
        raise ShorthandError(f"{term.name!r} isn't a name")
    return f"{term.name} ex ({write_terms(term.exceptions)})" if term.exceptions else term.name


def write_deal(deal):
    for label in (deal.id, deal.title, deal.buyer):
        if not label or label != label.strip() or "|" in label or "\n" in label:
            raise ShorthandError(f"{label!r} can't be a field")
    if deal.id.startswith("#"):
        raise ShorthandError("an ID that starts with # would make the line a comment")
    _check_days(deal.first_day, deal.last_day)

    return " | ".join([
        deal.id,
        deal.title,
        deal.buyer,
        str(deal.signed),
        f"{deal.first_day}..{deal.last_day or ''}",
        "exclusive" if deal.is_exclusive else "non-exclusive",
        write_terms(deal.languages),
        write_terms(deal.countries),
        write_terms(deal.editions),
    ])


def read_regions(text):
    """Reads lines such as `countries DACH = AT CH DE`, and returns {kind: {name: codes}}."""
    regions = {kind: {} for kind in EVERYTHING}
    for line in text.split("\n"):
        line = line.strip(SPACES)
        if not line or line.startswith("#"):
            continue
        head, equals, members = line.partition("=")
        match head.split():
            case [kind, name] if equals and kind in regions:
                regions[kind][name] = frozenset(members.split())
            case _:
                raise ShorthandError(f"can't read the region {line!r}")

    for kind, everything in EVERYTHING.items():
        if everything not in regions[kind]:
            raise ShorthandError(f"there's no line for {kind} {everything}")
        for code in regions[kind][everything]:
            regions[kind].setdefault(code, frozenset([code]))
    return regions


def read_terms(text, names):
    """Returns the codes that some shorthand covers, given the codes of each name."""
    tokens = TOKEN.findall(text)[::-1]

    def eat(token):
        return bool(tokens) and tokens[-1] == token and bool(tokens.pop())

    def read_list():
        codes = read_term()
        while eat(","):
            codes |= read_term()
        return codes

    def read_term():
        if not tokens:
            raise ShorthandError(f"a name is missing from {text!r}")
        name = tokens.pop()
        if name not in names:
            raise ShorthandError(f"unknown name {name}")
        if not eat("ex"):
            return names[name]
        if eat("("):
            exceptions = read_list()
            if eat(")"):
                return names[name] - exceptions
        raise ShorthandError(f"exceptions need parentheses in {text!r}")

    codes = read_list()
    if tokens:
        raise ShorthandError(f"unexpected {tokens[-1]!r} in {text!r}")
    return codes


def read_deal(line, regions):
    fields = [field.strip(SPACES) for field in line.split("|")]
    if len(fields) != 9 or not all(fields):
        raise ShorthandError("a deal needs nine fields")
    id, title, buyer, signed, days, exclusivity, languages, countries, editions = fields

    first, dots, last = days.partition("..")
    if not dots:
        raise ShorthandError(f"{days!r} isn't a range of days")
    first_day, last_day = _read_date(first), _read_date(last) if last else None
    _check_days(first_day, last_day)
    if exclusivity not in ("exclusive", "non-exclusive"):
        raise ShorthandError(f"{exclusivity!r} isn't exclusive or non-exclusive")

    return Deal(
        id, title, buyer, _read_date(signed), first_day, last_day, exclusivity == "exclusive",
        read_terms(languages, regions["languages"]),
        read_terms(countries, regions["countries"]),
        read_terms(editions, regions["editions"]),
    )


def _read_date(text):
    try:
        if DATE.fullmatch(text):
            return date.fromisoformat(text)
    except ValueError:
        pass
    raise ShorthandError(f"{text!r} isn't a date")


def _check_days(first_day, last_day):
    if last_day is not None and last_day < first_day:
        raise ShorthandError("the deal ends before it starts")
