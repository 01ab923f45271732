import ./old_reader { OldReader, Reading }
import ./samples { SampleYear, span_of }

fn families_in(text: Str, years: Span) -> List<FamilyId?> {
  Families.of(history.read(text.replace(";", "\n")), years).of_code
}

test "only changes between the chosen years join codes" {
  text = "year 2020; open 1 4; year 2021; close 1; open 2 3; 1 -> 2 3; year 2022; close 3; 3 -> 4"
  expect families_in(text, Span { first: 2020, last: 2022 }) == [0, 0, 0, 0]
  expect families_in(text, Span { first: 2020, last: 2021 }) == [0, 0, 0, 1]
  expect families_in(text, Span { first: 2021, last: 2022 }) == [none, 0, 1, 1]
  expect families_in(text, Span { first: 2021, last: 2021 }) == [none, 0, 1, 2]
}

test "a reused number starts a family of its own" {
  text = "year 2020; open 1; year 2021; close 1; open 1 2; 1 -> 2"
  expect families_in(text, Span { first: 2020, last: 2021 }) == [0, 1, 0]
}

test "two codes that swap numbers stay apart" {
  text = "year 2020; open 1 2; year 2021; close 1 2; open 1 2; 1 -> 2; 2 -> 1"
  expect families_in(text, Span { first: 2020, last: 2021 }) == [0, 1, 1, 0]
}

// Follows the old reader's links from one code until they lead to nothing new.
fn relatives(reading: Reading, start: Code, first: Int, last: Int) -> Set<Code> {
  var found = Set.of([start])
  for _ in reading.links {
    for link in reading.links {
      if link.year - 1 < first or link.year > last { continue }
      if found.has(link.source) or found.has(link.target) {
        found.extend([link.source, link.target])
      }
    }
  }

  found
}

test "families match a slow search" (seed: u64, one: SampleYear, other: SampleYear) {
  text = samples.random_tables(seed, _ => {})
  years = span_of(one, other)
  codes = history.read(text).catalog.codes
  of_code = families_in(text, years)
  reading = OldReader.read(text)
  for a, code in codes {
    if of_code[a] is none { continue }
    expected = relatives(reading, code, years.first, years.last)
    for b, candidate in codes { expect (of_code[a] == of_code[b]) == expected.has(candidate) }
  }
}
