#!/usr/bin/env python3
"""Tests the old Python module by itself."""

import sys
import unittest
from pathlib import Path

sys.dont_write_bytecode = True
sys.path.insert(0, str(Path(__file__).resolve().parent.parent / "legacy"))

from change_tables import Entry, Rule, Side, Table, TableError, read_links, read_tables, write_tables


class WritingAndReading(unittest.TestCase):
    def test_every_kind_of_pattern_is_written_and_read_back(self):
        rule = Rule(Side(["01*"], ["011", "013*"]), Side(["02other", "011"]))
        tables = [
            Table(2020, opened=[Entry("011"), Entry("012")]),
            Table(2021, closed=[Entry("012")], opened=[Entry("021")], rules=[rule]),
        ]
        text = (
            "year 2020\nopen 011 012\n\n"
            "year 2021\nclose 012\nopen 021\n01* except 011 013* -> 02other 011\n"
        )
        self.assertEqual(write_tables(tables), text)
        self.assertEqual(read_tables(text), tables)

    def test_a_long_list_is_wrapped_and_read_back(self):
        tables = [Table(2020, opened=[Entry(str(number)) for number in range(17)])]
        self.assertEqual(write_tables(tables).count("open"), 3)
        self.assertEqual(read_tables(write_tables(tables)), tables)

    def test_a_mistake_is_reported_with_its_line(self):
        for mistake in ["year 2022", "year 21", "open", "open 1*", "1 2", "1 ->", "1 except other -> 2"]:
            with self.subTest(mistake), self.assertRaisesRegex(TableError, "^line 3:"):
                read_tables(f"# A comment\nyear 2020\n{mistake}\n")


def pairs(changes):
    _, links = read_links(f"year 2020\nopen 11 12 13 21\nyear 2021\n{changes}")
    return " ".join(f"{link.source.number}>{link.target.number}" for link in links)


class Expanding(unittest.TestCase):
    def test_a_wildcard_leaves_out_its_exceptions(self):
        self.assertEqual(pairs("1* except 12 -> 21"), "11>21 13>21")

    def test_other_takes_the_closing_codes_that_are_left(self):
        changes = "close 11 12 21\nopen 7 8 9\nother -> 9\n1other -> 8\n11 -> 7"
        self.assertEqual(pairs(changes), "21>9 12>8 11>7")

    def test_a_reopened_number_is_a_new_code(self):
        codes, links = read_links("year 2020\nopen 1\nyear 2021\nclose 1\nopen 1\nyear 2022")
        self.assertEqual([(code.first_year, code.last_year) for code in codes], [(2020, 2020), (2021, 2022)])
        self.assertEqual(links, [])

    def test_a_line_that_fits_no_code_is_refused(self):
        for mistake in ["close 9", "open 11", "9* -> 21", "1* except 21 -> 21", "11 except 1* -> 21"]:
            with self.subTest(mistake), self.assertRaisesRegex(TableError, "^line 4:"):
                pairs(mistake)


if __name__ == "__main__":
    unittest.main()
