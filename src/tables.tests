fn refusal(text: Str) -> Text {
  _ = parse(text) catch e { return "{e.line}: {e.message}" }
  "accepted"
}

test "a table has its numbers and rules, each with its line" {
  rule = Rule {
    line: 5,
    sources: Side {
      patterns: [Pattern { digits: "0", reach: :prefix }],
      exceptions: [Pattern { digits: "02", reach: :exact }],
    },
    targets: Side { patterns: [Pattern { digits: "", reach: :other }] },
  }

  expect parse("year 2020\nyear 2021\nclose 01\nopen 1\n0* except 02 -> other") == [
    Table { year: 2020 },
    Table {
      year: 2021,
      closed: [Entry { line: 3, number: "01" }],
      opened: [Entry { line: 4, number: "1" }],
      rules: [rule],
    },
  ]
}

test "comments, tabs, CR LF and a byte-order mark change nothing" {
  expect parse("\u{feff}year\t2020 # first\r\n  open 1  2#3\r\n\r\n")
    == parse("year 2020\nopen 1 2")
}

test "the years come first, and in sequence" {
  expect refusal("# nothing") == "1: there are no tables"
  expect refusal("\nopen 1") == "2: expected `year` first, as in `year 2020`"
  expect refusal("year {each("", "20", "0999", "02020", "+202", "2020 2021")}")
    == "1: expected a year of four digits"
  expect refusal("year 2020\nyear {each(2019, 2020, 2022)}")
    == "2: expected the table for 2021, even if it's empty"
}

test "a malformed line is refused" {
  expect refusal("year 2020\n{each("open", "1 ->", "-> 1", "1 except -> 2", "except 1 -> 2")}")
    == "2: a code is missing"
  expect refusal("year 2020\nclose 1*") == "2: `1*` isn't a code"
  expect refusal("year 2020\n1->2") == "2: expected `year`, `open`, `close` or a rule with ` -> `"
  expect refusal("year 2020\n1 -> 2 -> 3") == "2: `->` isn't a code or a pattern"
  expect refusal("year 2020\n1*2 -> 3") == "2: `1*2` isn't a code or a pattern"
  expect refusal("year 2020\n* except 1other -> 3") == "2: `1other` can't be an exception"
}
