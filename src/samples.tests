// Makes random change tables. They use few numbers, so that rules overlap and numbers are reused.
import random
import ./history
import ./years { Span }

// One of the years that random tables cover.
pub type SampleYear = Int where 2020 <= it <= 2024

pub fn span_of(one: SampleYear, other: SampleYear) -> Span {
  Span { first: min(one, other), last: max(one, other) }
}

const numbers: List<Text> = ["01", "1", "11", "111", "112", "12", "13", "21", "22", "3"]
const prefixes: List<Text> = ["", "1", "11", "2"]

const scraps: List<Text> = [
  "->",
  "except",
  "year",
  "open",
  "*",
  "other",
  "#",
  "\r",
  "\u{c}",
  "\u{a0}",
  "\u{2028}",
  "٣",
  "+1",
]

fn pick(edit rng: random.Rng, words: [Text]) -> Text { words[rng.below(words.size)] }

fn pattern(edit rng: random.Rng) -> Text {
  match rng.below(6) {
    0 => "{pick(edit rng, prefixes)}*"
    1 | 2 => "{pick(edit rng, prefixes)}other"
    else => pick(edit rng, numbers)
  }
}

fn side(edit rng: random.Rng) -> Text {
  var text = pattern(edit rng)
  if rng.below(4) == 0 { text.add(" {pattern(edit rng)}") }
  if rng.below(4) == 0 { text.add(" except {pattern(edit rng)}") }
  text
}

// Returns valid tables for 2020 to 2024. It adds random lines, shows `on_draft` the text with each
// one, and keeps those that the new reader accepts.
pub fn random_tables(seed: u64, on_draft: fn(Str)) -> Text {
  var rng = random.new(seed), text = "year 2020\nopen 01 11 111 12 21 3\n"
  for year in 2021..=2024 {
    text.add("year {year}\n")
    for step in 0..rng.below(20) {
      var line = match step {
        0..=3 => "close {pick(edit rng, numbers)}"
        4..=7 => "open {pick(edit rng, numbers)}"
        else => "{side(edit rng)} -> {side(edit rng)}"
      }

      if rng.below(8) == 0 {
        line.insert(rng.below(line.size + 1), pick(edit rng, scraps))
      }

      draft = "{text}{line}\n"
      on_draft(draft)
      _ = history.read(draft) catch _ { continue }
      text = draft
    }
  }

  text
}
