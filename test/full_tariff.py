#!/usr/bin/env python3
"""Runs the built program on a tariff of real size: 10,000 codes, 35 years and a million figures.

The old module writes the tables. The expected families come from what each change was meant to do,
so they depend on neither reader. Then it adds late figures, and runs again with --late.
"""

import csv
import os
import random
import subprocess
import sys
from collections import Counter, defaultdict
from decimal import Decimal
from pathlib import Path

sys.dont_write_bytecode = True
sys.path.insert(0, str(Path(__file__).resolve().parent.parent / "legacy"))

from change_tables import Entry, Rule, Side, Table, write_tables

YEARS = range(1990, 2025)
CHOSEN = range(1995, 2021)
PARTNERS = ["Chile", "Ghana", "Korea, Rep."]
rng = random.Random(1)


class Goods:
    """One meaning of a number. `family` is a set that all of the family's members share."""

    def __init__(self, number):
        self.number = number
        self.trade = Counter()
        self.late = Counter()
        self.family = {self}

    def name(self):
        first, last = min(self.trade), max(self.trade)
        return f"{self.number}({first})" if first == last else f"{self.number}({first}-{last})"


def side(heading, moved, in_force):
    """Says, in one of the format's three ways, that some of a heading's numbers moved."""
    by_name = Side(moved)
    by_wildcard = Side([f"{heading}*"], [number for number in in_force if number not in moved])
    return rng.choice([by_name, by_wildcard, Side([f"{heading}other"])])


def revise(table, heading, in_force):
    """Replaces a few of a heading's codes. The new ones often reuse a number."""
    closed = rng.sample(sorted(in_force), rng.randint(1, min(3, len(in_force))))
    sources = side(heading, closed, in_force)
    linked = [in_force.pop(number) for number in closed]

    free = [f"{heading}{suffix:04}" for suffix in range(20) if f"{heading}{suffix:04}" not in in_force]
    opened = rng.sample(free, rng.randint(1, min(3, len(free))))
    in_force.update((number, Goods(number)) for number in opened)
    linked += [in_force[number] for number in opened]

    table.closed += map(Entry, closed)
    table.opened += map(Entry, opened)
    table.rules.append(Rule(sources, side(heading, opened, in_force)))
    if table.year in CHOSEN and table.year - 1 in CHOSEN:
        family = set().union(*(goods.family for goods in linked))
        for goods in family:
            goods.family = family


def write_inputs():
    """Writes tables.txt and trade.csv, and returns the Goods of the chosen years."""
    headings, tables, chosen = defaultdict(dict), [Table(year) for year in YEARS], set()
    for number in (f"{heading:04}{suffix:04}" for heading in range(1000) for suffix in range(10)):
        headings[number[:4]][number] = Goods(number)
        tables[0].opened.append(Entry(number))

    with open("trade.csv", "w", newline="") as file:
        writer = csv.writer(file)
        writer.writerow(["partner", "year", "code", "value"])
        for table in tables:
            if table is not tables[0]:
                for heading in rng.sample(sorted(headings), 150):
                    revise(table, heading, headings[heading])
            for goods in (goods for in_force in headings.values() for goods in in_force.values()):
                for partner in PARTNERS:
                    value = Decimal(rng.randrange(10**12)).scaleb(-rng.randrange(3))
                    writer.writerow([partner, table.year, goods.number, value])
                    goods.trade[table.year] += value
                if table.year in CHOSEN:
                    chosen.add(goods)

    Path("tables.txt").write_text(write_tables(tables))
    return chosen


def add_late_rows(chosen):
    """Adds a row for each code that closed, unless its number was reused at once. Returns how many."""
    in_force = {(goods.number, year) for goods in chosen for year in goods.trade}
    count = 0
    with open("trade.csv", "a") as file:
        for goods in sorted(chosen, key=Goods.name):
            year = max(goods.trade) + 1
            if year in CHOSEN and (goods.number, year) not in in_force:
                goods.late[year] = rng.randrange(10**6)
                file.write(f"Chile,{year},{goods.number},{goods.late[year]}\n")
                count += 1
    return count


def expected_series(family):
    ledgers = [ledger for goods in family for ledger in (goods.trade, goods.late)]
    values = [[ledger[year] for ledger in ledgers if year in ledger] for year in CHOSEN]
    return [f"{sum(of_year):.2f}" if of_year else "" for of_year in values]


def series(options, stdout=subprocess.PIPE):
    arguments = f"series tables.txt trade.csv --csv --from {CHOSEN[0]} --to {CHOSEN[-1]} {options}"
    command = [os.environ["PROGRAM"], *arguments.split()]
    return subprocess.run(command, stdout=stdout, stderr=subprocess.PIPE, text=True)


def check(ran, chosen, stderr):
    assert (ran.returncode, ran.stderr) == (0, stderr), f"exited with {ran.returncode}: {ran.stderr}"
    families = {frozenset(goods.family) for goods in chosen}
    expected = [(sorted(goods.name() for goods in family), expected_series(family)) for family in families]
    printed = [
        (row["codes"].split(), [row[str(year)] for year in CHOSEN])
        for row in csv.DictReader(ran.stdout.splitlines())
    ]

    for got, wanted in zip(printed, sorted(expected), strict=True):
        assert got == wanted, f"printed {got}, but expected {wanted}"


chosen = write_inputs()
check(series(""), chosen, "")

late_count = add_late_rows(chosen)
check(series("--late"), chosen, f"code-families: counted {late_count} late figures\n")

# A run whose output is lost isn't successful, so it gives no count.
with open("/dev/full", "w") as full:
    lost = series("--late", stdout=full)
assert lost.returncode == 2 and "counted" not in lost.stderr, lost
