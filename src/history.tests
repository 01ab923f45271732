import ./mistake { Mistake }

// Reads a table for 2021, whose lines are separated by semicolons. Returns its links or its
// mistake.
fn outcome(lines: Str) -> Text {
  history = read(
    "year 2020\nopen 11 12 13 21\nyear 2021\n{lines.replace(";", "\n")}"
  ) catch Mistake(e) {
    return "{e.line}: {e.message}"
  }

  codes = history.catalog.codes
  history.links().map(link => "{codes[link.source].number}>{codes[link.target].number}").join(" ")
}

test "each source is linked to each target, once" {
  expect outcome("open 8 9; 12 11 11 -> 9 8 8*") == "11>8 11>9 12>8 12>9"
}

test "a wildcard takes the codes of its side's year, without its exceptions" {
  expect outcome("1* except 12 -> 21") == "11>21 13>21"
  expect outcome("* except 1* -> 11") == "21>11"
  expect outcome("close 21; open 22; 2* -> 2*") == "21>22"
}

test "a code isn't a prefix" {
  expect outcome("open 9 99; 11 -> 9") == "11>9"
  expect outcome("open 9 99; 11 -> 9* except 9") == "11>99"
}

test "other takes only codes that close or open, and that no rule names" {
  expect outcome("close 11 12; open 8 9; other -> other; 11 -> 8") == "12>9 11>8"
}

test "other picks up what a rule excepted" {
  expect outcome("close 11 12 13; open 8 9; {each("1*", "1other")} except 12 -> 8; other -> 9")
    == "11>8 13>8 12>9"
}

test "the other with the longest prefix wins, and equal ones share" {
  expect outcome("close 11 21; open 8 9; other -> 9; 1other -> 8") == "21>9 11>8"
  expect outcome("close 11; open 8 9; 1other -> 9; 1other -> 8") == "11>9 11>8"
}

test "a pattern that does nothing is taken for a slip" {
  expect outcome("open 9; 9 -> 11") == "5: `9` matches no code that is open in 2020"
  expect outcome("close 21; 11 -> 2*") == "5: `2*` matches no code that is open in 2021"
  expect outcome("1other -> 21") == "4: `1other` matches no code that closes in 2021"
  expect outcome("21 -> other") == "4: `other` matches no code that opens in 2021"
  expect outcome("1* except 21 -> 21") == "4: the exception `21` leaves nothing out"
  expect outcome("11 except 1* -> 21") == "4: no code remains for the left side"
  expect outcome("open 9; 11 -> 9; 12 -> other") == "6: no code remains for the right side"
}
