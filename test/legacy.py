#!/usr/bin/env python3
"""Tests the Python writer and the old reader by themselves."""

import sys
import unittest
from dataclasses import replace
from datetime import date
from pathlib import Path

sys.dont_write_bytecode = True
sys.path.insert(0, str(Path(__file__).resolve().parent.parent / "legacy"))
from rights_codes import Deal, ShorthandError, Term, read_deal, read_regions, write_deal

REGIONS = read_regions("""
# Today's regions.
languages ALL = de en fr
countries WORLD = DE FR GB IE US
countries EU = DE FR IE
editions ALL = hardback paperback ebook
editions PRINT = hardback paperback
""")

DEAL = Deal(
    "D1", "Salt", "Ash & Co", date(2012, 3, 1), date(2012, 6, 1), date(2030, 5, 31), True,
    [Term("en"), Term("fr")],
    [Term("WORLD", (Term("EU", (Term("IE"),)), Term("US")))],
    [Term("PRINT")],
)
LINE = (
    "D1 | Salt | Ash & Co | 2012-03-01 | 2012-06-01..2030-05-31 | exclusive"
    " | en, fr | WORLD ex (EU ex (IE), US) | PRINT"
)


class LegacyTest(unittest.TestCase):
    def test_writes_a_line(self):
        self.assertEqual(write_deal(DEAL), LINE)

    def test_reads_nested_exceptions(self):
        expected = replace(
            DEAL, languages={"en", "fr"}, countries={"GB", "IE"}, editions={"hardback", "paperback"}
        )
        self.assertEqual(read_deal(LINE, REGIONS), expected)

    def test_an_open_ended_non_exclusive_deal_reads_back(self):
        deal = read_deal(write_deal(replace(DEAL, last_day=None, is_exclusive=False)), REGIONS)
        self.assertEqual((deal.last_day, deal.is_exclusive), (None, False))

    def test_refuses_to_write_what_would_not_read_back(self):
        for change in [
            {"title": "A | B"}, {"title": "A\nB"}, {"buyer": ""}, {"id": "#1"}, {"editions": []},
            {"countries": [Term("FR, DE")]}, {"last_day": date(2012, 5, 31)},
        ]:
            with self.subTest(change), self.assertRaises(ShorthandError):
                write_deal(replace(DEAL, **change))

    def test_refuses_to_read_a_bad_line(self):
        for old, new in [
            ("US", "UK"), ("(IE)", "IE"), ("US)", "US"), ("en, fr", "en fr"), ("en, fr", "en,"),
            ("2012-03-01", "2012-02-30"), ("2012-03-01", "20120301"), ("2030", "2011"),
            ("..2030-05-31", ""), ("exclusive", "sole"), (" | PRINT", ""), ("Salt", ""),
        ]:
            with self.subTest(new), self.assertRaises(ShorthandError):
                read_deal(LINE.replace(old, new), REGIONS)


unittest.main()
