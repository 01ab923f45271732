#!/usr/bin/env python3
"""Runs the built program on a million rows in 400 groups, among subtotals that it has to leave out."""

import gc
import os
import random
import subprocess
from collections import defaultdict
from pathlib import Path

YEARS = range(2015, 2025)
FLOWS = ["import", "export"]
PARTNERS = [f"Partner {number}" for number in range(200)]
FAMILY_COUNT = 5000
rng = random.Random(1)


def numbers(family, year):
    """Each family is one code, which splits in two in 2020."""
    return [f"{family:04}0"] if year < 2020 else [f"{family:04}1", f"{family:04}2"]


def write_tables():
    lines = []
    for year in YEARS:
        lines.append(f"year {year}")
        for family in range(FAMILY_COUNT):
            before, now = " ".join(numbers(family, year - 1)), " ".join(numbers(family, year))
            if year == YEARS[0]:
                lines.append(f"open {now}")
            elif now != before:
                lines += [f"close {before}", f"open {now}", f"{before} -> {now}"]
    Path("tables.txt").write_text("\n".join(lines))


def write_extract():
    """Returns each year's weight, for each flow, partner and family that has a row."""
    weights = defaultdict(lambda: [0] * len(YEARS))
    columns = [YEARS, FLOWS, PARTNERS, range(FAMILY_COUNT), range(10**9)]
    rows = zip(*(rng.choices(column, k=1_000_000) for column in columns))
    with open("extract.csv", "w") as file:
        file.write("year,flow,partner,code,value,kg\n")
        for at, (year, flow, partner, family, weight) in enumerate(rows):
            number = numbers(family, year)[-(at % 2)]
            file.write(f"{year},{flow},{partner},{number},n/a,{weight}\n")
            weights[flow, partner, family][year - YEARS[0]] += weight
            if at % 100 == 0:
                file.write(f"{year},{flow},World,{number},n/a,{weight}\n")
                file.write(f"{year},{flow},{partner},TOTAL,n/a,0.5\n")
    return weights


def series(options):
    """Returns the lines of the CSV, without its header."""
    arguments = "series tables.txt extract.csv --csv --value kg"
    arguments += f" --without partner=World --without code=TOTAL {options}"
    output = subprocess.check_output([os.environ["PROGRAM"], *arguments.split()], text=True)
    return output.splitlines()[1:]


def check(line, cells):
    wanted = ",".join(map(str, cells)) + ","
    assert line.startswith(wanted), f"printed {line}, but expected it to begin with {wanted}"


gc.disable()  # It would search a million lists again and again.
write_tables()
weights = write_extract()
in_groups = defaultdict(list)

for line, key in zip(series("--by flow --by partner"), sorted(weights), strict=True):
    flow, partner, family = key
    check(line, [flow, partner, f"F{family + 1}", *weights[key]])
    in_groups[family].append(weights[key])

for line, family in zip(series(""), range(FAMILY_COUNT), strict=True):
    check(line, [f"F{family + 1}", *map(sum, zip(*in_groups[family]))])
