import random
import ./samples

const split = "year 2020\nopen 1\nyear 2021\nclose 1\nopen 2 3\n1 -> other"

test "the readers accept the same tables, and expand them alike" (seed: u64) {
  text = samples.random_tables(seed, draft => {
    _ = read_with_both(draft) catch Mistake(_) {}
  })

  expect read_with_both(text).catalog.years.last == 2024
}

test "a mistake that both find is told in the new reader's words" {
  expect read_with_both("") fails Mistake { line: 1, message: "there are no tables" }
}

test "both readers skip one byte-order mark, and refuse a second" {
  expect read_with_both("\u{feff}{split}").changes.size == 1
  expect read_with_both("\u{feff}\u{feff}{split}") fails Mistake { line: 1, .. }
}

// What tables say, whichever lines they say it on.
fn meaning_of(text: Str) -> (List<Code>, List<Link>) {
  read = read_with_both(text)
  (read.catalog.codes, read.links().map(link => Link { ..link, line: 0 }))
}

// Random tables, in which half of the lines have a comment.
fn commented_lines(seed: u64) -> List<Text> {
  var rng = random.new(seed)
  samples
    .random_tables(seed, _ => {})
    .lines()
    .map(line => { "{line}{["", "", "#", " # a note "][rng.below(4)]}" })
}

test "LF and CR LF say the same" (seed: u64) {
  lines = commented_lines(seed)
  for ending in ["\r\n", "\r\r\n"] {
    expect meaning_of(lines.join(ending)) == meaning_of(lines.join("\n"))
  }
}

test "any other line break says the same as LF, or is refused" (seed: u64) {
  lines = commented_lines(seed)
  meant = meaning_of(lines.join("\n"))
  for ending in ["\r", "\u{b}", "\u{c}", "\u{85}", "\u{2028}", "\u{2029}"] {
    for at in 1..lines.size {
      text = "{lines[..at].join("\n")}{ending}{lines[at..].join("\n")}"
      found = meaning_of(text) catch Mistake(_) { continue }
      expect found == meant
    }
  }
}

test "a link to another meaning of the same number is a difference" {
  var reading = OldReader.read(split)
  reading.links[1].target.years.first = 2020
  OldReader.read.answer_next(reading)
  expect differences_in(split) == [
    "only the old reader has the link 1(2020) -> 3(2020-2021) in 2021, line 6",
    "only the new reader has the link 1(2020) -> 3(2021) in 2021, line 6",
  ]
}

test "a missing code is a difference" {
  var reading = OldReader.read(split)
  _ = reading.codes.pop()
  OldReader.read.answer_next(reading)
  expect differences_in(split) == ["only the new reader has the code 3(2021)"]
}

type Contrary {}

// Accepts only an empty text, which the new reader refuses.
Contrary is OldReader {
  fn read(self, text: Str) -> Reading {
    if not text.is_empty() { fail Mistake { line: 2, message: "no" } }
    Reading { codes: [], links: [] }
  }
}

test "a refusal by one reader alone is a difference" with OldReader = Contrary {} {
  expect differences_in(split) == ["only the old reader refuses line 2: no"]
  expect differences_in("") == ["only the new reader refuses line 1: there are no tables"]
}

fn differences_in(text: Str) -> List<Text> {
  _ = read_with_both(text) catch Disagreement(e) { return e.differences }
  []
}
