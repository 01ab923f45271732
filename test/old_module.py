#!/usr/bin/env python3
"""Tests the old Python module by itself."""

import sys
import unittest
from pathlib import Path

sys.dont_write_bytecode = True
sys.path.insert(0, str(Path(__file__).resolve().parent.parent / "legacy"))

from change_tables import Entry, Rule, Side, Table, TableError, read_tables, write_tables


class WritingAndReading(unittest.TestCase):
    def test_every_kind_of_pattern_is_written_and_read_back(self):
        rule = Rule(Side(["01*"], ["011", "013*"]), Side(["02other", "011"]))
        tables = [
            Table(2020, opened=[Entry("011"), Entry("012")]),
            Table(2021, closed=[Entry("012")], opened=[Entry("021")], rules=[rule]),
        ]
        text = (
            "year 2020\nopen 011 012\n\n"
            "year 2021\nclose 012\nopen 021\n01* except 011 013* -> 02other 011\n"
        )
        self.assertEqual(write_tables(tables), text)
        self.assertEqual(read_tables(text), tables)

    def test_a_long_list_is_wrapped_and_read_back(self):
        tables = [Table(2020, opened=[Entry(str(number)) for number in range(17)])]
        self.assertEqual(write_tables(tables).count("open"), 3)
        self.assertEqual(read_tables(write_tables(tables)), tables)

    def test_a_mistake_is_reported_with_its_line(self):
        for mistake in ["year 2022", "year 21", "open", "open 1*", "1 2", "1 ->", "1 except other -> 2"]:
            with self.subTest(mistake), self.assertRaisesRegex(TableError, "^line 3:"):
                read_tables(f"# A comment\nyear 2020\n{mistake}\n")


if __name__ == "__main__":
    unittest.main()
