"""Writes and reads yearly tables of tariff code changes. README.md describes the format.

This is the old module. The command replaces its reader, and checks itself against it.
"""

import re
from bisect import bisect_left, bisect_right
from dataclasses import dataclass, field

YEAR = re.compile(r"[1-9][0-9]{3}")
NUMBER = re.compile(r"[0-9]+")
PATTERN = re.compile(r"[0-9]+|[0-9]*(\*|other)")
EXCEPTION = re.compile(r"[0-9]+|[0-9]*\*")
OTHER_LINE_BREAK = re.compile("[\r\v\f\x85\u2028\u2029]")
NUMBERS_PER_LINE = 8


class TableError(Exception):
    def __init__(self, line, message):
        super().__init__(f"line {line}: {message}")
        self.line = line
        self.message = message


@dataclass
class Side:
    """One side of a rule. Each pattern is a string such as "851712", "8517*" or "85other"."""

    patterns: list
    exceptions: list = field(default_factory=list)


@dataclass
class Rule:
    sources: Side
    targets: Side
    line: int = field(default=0, compare=False)


@dataclass
class Entry:
    """A number that a table opens or closes."""

    number: str
    line: int = field(default=0, compare=False)


@dataclass
class Table:
    year: int
    closed: list = field(default_factory=list)
    opened: list = field(default_factory=list)
    rules: list = field(default_factory=list)


@dataclass
class Code:
    """One meaning of a number, from the table that opened it to the last year it was open."""

    number: str
    first_year: int
    last_year: int


@dataclass
class Link:
    """Goods that were under `source` in the year before `year` are under `target` in `year`."""

    year: int
    line: int
    source: Code
    target: Code


def write_tables(tables):
    """Returns the text of a list of Tables."""
    return "\n".join(_write_table(table) for table in tables)


def _write_table(table):
    lines = [f"year {table.year}"]
    for keyword, entries in [("close", table.closed), ("open", table.opened)]:
        for start in range(0, len(entries), NUMBERS_PER_LINE):
            numbers = [entry.number for entry in entries[start : start + NUMBERS_PER_LINE]]
            lines.append(" ".join([keyword, *numbers]))
    for rule in table.rules:
        lines.append(f"{_write_side(rule.sources)} -> {_write_side(rule.targets)}")
    return "".join(line + "\n" for line in lines)


def _write_side(side):
    exceptions = ["except", *side.exceptions] if side.exceptions else []
    return " ".join([*side.patterns, *exceptions])


def read_tables(text):
    """Returns the Tables in a text, with their rules as written, or raises TableError."""
    tables = []
    for line, content in enumerate(text.removeprefix("\ufeff").split("\n"), start=1):
        words = re.findall(r"[^ \t\r]+", _without_comment(content, line))
        if not words:
            continue
        if words[0] == "year":
            year = _read_year(words[1:], line)
            if tables and year != tables[-1].year + 1:
                raise TableError(line, "year out of sequence")
            tables.append(Table(year))
        elif not tables:
            raise TableError(line, "no year yet")
        elif words[0] == "close":
            tables[-1].closed += _read_entries(words[1:], line)
        elif words[0] == "open":
            tables[-1].opened += _read_entries(words[1:], line)
        else:
            tables[-1].rules.append(_read_rule(words, line))
    if not tables:
        raise TableError(1, "no tables")
    return tables


def _without_comment(content, line):
    kept, _, comment = content.strip(" \t\r").partition("#")
    if OTHER_LINE_BREAK.search(comment):
        raise TableError(line, "line break in a comment")
    return kept


def _read_year(words, line):
    if len(words) != 1 or not YEAR.fullmatch(words[0]):
        raise TableError(line, "bad year")
    return int(words[0])


def _read_entries(words, line):
    return [Entry(number, line) for number in _checked(words, NUMBER, line)]


def _read_rule(words, line):
    if words.count("->") != 1:
        raise TableError(line, "a rule needs one arrow")
    arrow = words.index("->")
    return Rule(_read_side(words[:arrow], line), _read_side(words[arrow + 1 :], line), line)


def _read_side(words, line):
    if "except" not in words:
        return Side(_checked(words, PATTERN, line))
    at = words.index("except")
    return Side(_checked(words[:at], PATTERN, line), _checked(words[at + 1 :], EXCEPTION, line))


def _checked(words, form, line):
    if not words:
        raise TableError(line, "missing code")
    for word in words:
        if not form.fullmatch(word):
            raise TableError(line, f"bad code {word!r}")
    return words


def read_links(text):
    """Returns the Codes in a text and the Links that its rules expand to, or raises TableError."""
    codes, links, before = [], [], {}
    for table in read_tables(text):
        after, closing, opening = dict(before), {}, {}
        for entry in table.closed:
            if entry.number not in after:
                raise TableError(entry.line, f"{entry.number} is not open")
            closing[entry.number] = after.pop(entry.number)
        for entry in table.opened:
            if entry.number in after:
                raise TableError(entry.line, f"{entry.number} is already open")
            after[entry.number] = opening[entry.number] = Code(entry.number, table.year, table.year)
        for code in after.values():
            code.last_year = table.year
        codes += opening.values()

        sources = _expand_sides({rule.line: rule.sources for rule in table.rules}, before, closing)
        targets = _expand_sides({rule.line: rule.targets for rule in table.rules}, after, opening)
        for rule in table.rules:
            for source in sorted(sources[rule.line]):
                for target in sorted(targets[rule.line]):
                    links.append(Link(table.year, rule.line, before[source], after[target]))
        before = after
    return codes, links


def _expand_sides(sides, in_force, changing):
    """Maps the line of each of a table's left sides, or right sides, to the numbers it stands for."""
    in_force, changing = sorted(in_force), sorted(changing)
    chosen, offers = {}, []
    for line, side in sides.items():
        matches = {}
        for pattern in side.patterns:
            matches[pattern] = _match(pattern, changing if pattern.endswith("other") else in_force, line)
        matched = sorted(set().union(*matches.values()))
        excepted = set().union(*(_match(pattern, matched, line) for pattern in side.exceptions))

        chosen[line] = set()
        for pattern, numbers in matches.items():
            if pattern.endswith("other"):
                offers.append((len(pattern), line, numbers - excepted))
            else:
                chosen[line] |= numbers - excepted

    # Hand out what's left, to the longest prefixes first.
    for longest in sorted({length for length, _, _ in offers}, reverse=True):
        taken = set().union(*chosen.values())
        for length, line, numbers in offers:
            if length == longest:
                chosen[line] |= numbers - taken

    for line, numbers in chosen.items():
        if not numbers:
            raise TableError(line, "empty side")
    return chosen


def _match(pattern, numbers, line):
    """Returns the set of numbers, from a sorted list, that a pattern matches."""
    digits = pattern.removesuffix("*").removesuffix("other")
    highest = digits if digits == pattern else digits + "~"  # "~" sorts after every digit.
    found = set(numbers[bisect_left(numbers, digits) : bisect_right(numbers, highest)])
    if not found:
        raise TableError(line, f"nothing matches {pattern}")
    return found
