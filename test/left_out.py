#!/usr/bin/env python3
"""Runs the built program on a million rows with unknown amounts, and then has it refuse them."""

import os
import subprocess
from pathlib import Path

YEARS = range(2015, 2025)
CODES = [f"{number:05}" for number in range(10_000)]
PARTNERS = [f"Côte {number}" for number in range(10)]
OPTIONS = ["--csv", "--value", "kg", "--without", "kg="]


def is_known(year, code):
    return (year + int(code)) % 3 > 0


def series(*options):
    command = [os.environ["PROGRAM"], "series", "tables.txt", "extract.csv", *OPTIONS, *options]
    return subprocess.run(command, capture_output=True, encoding="utf-8")


def check_refused(ran, exit_code, messages):
    assert (ran.returncode, ran.stdout) == (exit_code, ""), ran.stderr[:500]
    for line, message in zip(ran.stderr.splitlines(), messages, strict=True):
        assert message in line, f"printed {line}, but expected {message}"


def append(rows):
    with open("extract.csv", "a", encoding="utf-8") as file:
        file.writelines(f"{row}\n" for row in rows)


# The last code's goods move to a new one in the last year.
tables = [f"year {year}" for year in YEARS] + ["open 99999", f"{CODES[-1]} -> 99999"]
tables.insert(1, f"open {' '.join(CODES)}")
Path("tables.txt").write_text("\n".join(tables))
Path("extract.csv").write_text("year,partner,code,kg\n")
append(
    f"{year},{partner},{code},{2 if is_known(year, code) else ''}"
    for year in YEARS
    for code in CODES
    for partner in PARTNERS
)

ran = series("--without", f"partner={PARTNERS[0]}")
assert (ran.returncode, ran.stderr) == (0, ""), ran.stderr
for line, code in zip(ran.stdout.splitlines()[1:], CODES, strict=True):
    assert line.split(",")[1 : len(YEARS) + 1] == ["18" if is_known(year, code) else "" for year in YEARS], line

append(["2024,CÔTE 0,99999,1"])
check_refused(series("--without", f"partner={PARTNERS[0]}"), 2, ["line 1000002 has `CÔTE 0`"])
check_refused(series("--where", f"code={CODES[-1]}"), 2, ["F10000 for 2015-2024: they leave out 99999"])

refused = range(200_000, 100_000, -1)
append(f"{YEARS[code % 10]},{PARTNERS[code % 7]},{code},1" for code in refused)
lines = (f":{line}: the tables have no code {code} in" for line, code in enumerate(refused, 1_000_003))
check_refused(series("--by", "partner"), 1, lines)
