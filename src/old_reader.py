"""The Python side of old_reader.stet."""

import change_tables
from stet import Code, FullLink, Mistake, Reading, Span


def convert(code):
    return Code(code.number, Span(code.first_year, code.last_year))


def read(text):
    try:
        codes, links = change_tables.read_links(text)
    except change_tables.TableError as error:
        raise Mistake(error.line, error.message)
    return Reading(
        [convert(code) for code in codes],
        [FullLink(link.year, link.line, convert(link.source), convert(link.target)) for link in links],
    )
