// Parses change tables as they're written, without asking which codes a rule stands for.
import ./mistake { Mistake }
import ./years { Year }

// The digits of a code. Leading zeros count, so 0101 isn't 101.
pub type Number = Text where not it.is_empty() and it.bytes.all(byte => byte.is_digit())

pub table Reach | suffix: Str {
  exact         | ""
  prefix        | "*"
  other         | "other"
}

pub data Pattern { digits: Text, reach: Reach }
pub data Side { patterns: List<Pattern>, exceptions: List<Pattern> = [] }
pub data Rule { line: Int, sources: Side, targets: Side }

// A number that a table opens or closes.
pub data Entry { line: Int, number: Number }

pub data Table {
  year: Year,
  closed: List<Entry> = [],
  opened: List<Entry> = [],
  rules: List<Rule> = [],
}

pub Pattern is Shown {
  fn text(self) -> Text { "{@digits}{@reach.suffix}" }
}

pub fn Pattern.covers(self, number: Str) -> Bool {
  if @reach is :exact { number == @digits } else { number.starts_with(@digits) }
}

const spaces = ascii_set(" \t\r")

// An editor may start a new line at any of these, though only LF ends one here.
const other_line_breaks: List<Text> = ["\r", "\u{b}", "\u{c}", "\u{85}", "\u{2028}", "\u{2029}"]

pub spec fn are_consecutive(tables: [Table]) -> Bool {
  every at, current in tables { current.year == tables[0].year + at }
}

pub fn parse(text: Str) -> List<Table> {
  claim if succeeds { not result.is_empty() and are_consecutive(result) }

  var tables = List<Table>()
  for index, content in text.lines() {
    line = index + 1
    words = without_comment(content, line).split_in(spaces).filter(word => not word.is_empty())
    keyword = words.first() else continue
    if keyword == "year" {
      tables.push(Table { year: parse_year(words[1..], tables.last()?.year, line) })
      continue
    }

    if tables.is_empty() {
      fail Mistake { line, message: "expected `year` first, as in `year 2020`" }
    }

    edit current = tables[tables.size - 1]
    match keyword {
      "close" => current.closed.append(parse_entries(words[1..], line))
      "open" => current.opened.append(parse_entries(words[1..], line))
      else => current.rules.push(parse_rule(words, line))
    }
  }

  if tables.is_empty() { fail Mistake { line: 1, message: "there are no tables" } }
  tables
}

fn without_comment(content: Str, line: Int) -> Str {
  (kept, comment) = content.trim_chars(spaces).cut('#')
  if comment is some(text) and other_line_breaks.any(ending => text.contains(ending)) {
    fail Mistake {
      line,
      message: "this comment runs past a line break: end each line with LF or CR LF",
    }
  }

  kept
}

fn parse_year(words: [Str], previous: Year?, line: Int) -> Year {
  year = years.parse(words.join(" "))
    else fail Mistake { line, message: "expected a year of four digits" }

  // A table that was left out by accident would otherwise read as a year with no changes.
  if previous is some(last) and year != last + 1 {
    fail Mistake { line, message: "expected the table for {last + 1}, even if it's empty" }
  }

  year
}

fn parse_entries(words: [Str], line: Int) -> List<Entry> {
  if words.is_empty() { fail Mistake { line, message: "a code is missing" } }
  words.map(word => {
    number = Number.of(word) else fail Mistake { line, message: "`{word}` isn't a code" }
    Entry { line, number }
  })
}

fn parse_rule(words: [Str], line: Int) -> Rule {
  arrow = words.find("->")
    else fail Mistake { line, message: "expected `year`, `open`, `close` or a rule with ` -> `" }
  Rule {
    line,
    sources: parse_side(words[..arrow], line),
    targets: parse_side(words[arrow + 1..], line),
  }
}

fn parse_side(words: [Str], line: Int) -> Side {
  at = words.find("except") else return Side { patterns: parse_patterns(words, line) }
  patterns = parse_patterns(words[..at], line)
  exceptions = parse_patterns(words[at + 1..], line)
  if exceptions.first_where(pattern => pattern.reach is :other) is some(exception) {
    fail Mistake { line, message: "`{exception}` can't be an exception" }
  }

  Side { patterns, exceptions }
}

fn parse_patterns(words: [Str], line: Int) -> List<Pattern> {
  if words.is_empty() { fail Mistake { line, message: "a code is missing" } }
  words.map(word => {
    end = word.bytes.find_where(byte => not byte.is_digit()) else word.size
    reach = Reach.all.first_where(reach => reach.suffix == word[end..])
      else fail Mistake { line, message: "`{word}` isn't a code or a pattern" }
    Pattern { digits: word[..end], reach }
  })
}
