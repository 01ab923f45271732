// Reads change tables with both readers, and compares each code and each expanded link.
import ./catalog { Code }
import ./history { History, Link }
import ./mistake { Mistake }
import ./old_reader { FullLink, OldReader, Reading }

pub data Disagreement { differences: List<Text> }

// Fails with a Mistake if both readers refuse the tables, and with a Disagreement if they differ.
pub fn read_with_both(text: Str) -> History {
  // The result is the new reader's, and the old reader found the same in the same text.
  claim if succeeds {
    any history.read(asked) returned read { asked == text and identical(result, read) }
  }

  claim if succeeds {
    any OldReader.read(asked) returned reading {
      asked == text and agrees(reading, result.catalog.codes, result.links())
    }
  }

  new_history = history.read(text) catch Mistake(mistake) {
    _ = OldReader.read(text) catch _ { fail mistake }
    fail refused_only_by("new", mistake)
  }

  old_reading = OldReader.read(text) catch mistake { fail refused_only_by("old", mistake) }
  check_same(old_reading, reading_of(new_history))
  new_history
}

// Whether a reading has just these codes, and just these links between them.
spec fn agrees(reading: Reading, codes: [Code], links: [Link]) -> Bool {
  (every code in codes { reading.codes.has(code) })
    and (every code in reading.codes { codes.has(code) })
    and (every link in links {
      any full in reading.links { is_same(full, link, codes) }
    })
    and every full in reading.links {
      any link in links { is_same(full, link, codes) }
    }
}

spec fn is_same(full: FullLink, link: Link, codes: [Code]) -> Bool {
  full.year == link.year
    and full.line == link.line
    and codes.get(link.source) == full.source
    and codes.get(link.target) == full.target
}

fn refused_only_by(reader: Str, mistake: Mistake) -> Disagreement {
  Disagreement {
    differences: ["only the {reader} reader refuses line {mistake.line}: {mistake.message}"],
  }
}

fn reading_of(new_history: History) -> Reading {
  codes = new_history.catalog.codes
  links = new_history.links().map(link => FullLink {
    year: link.year,
    line: link.line,
    source: codes[link.source],
    target: codes[link.target],
  })

  Reading { codes, links }
}

pub fn check_same(old_reading: Reading, new_reading: Reading) {
  claim succeeds == (is_subset(old_reading, new_reading) and is_subset(new_reading, old_reading))

  differences = surplus("old", old_reading, new_reading) + surplus("new", new_reading, old_reading)
  if not differences.is_empty() { fail Disagreement { differences } }
}

pub spec fn is_subset(reading: Reading, other: Reading) -> Bool {
  (every code in reading.codes { other.codes.has(code) })
    and every link in reading.links { other.links.has(link) }
}

// Describes what one reader found and the other didn't.
fn surplus(reader: Str, reading: Reading, other: Reading) -> List<Text> {
  claim result.is_empty() == is_subset(reading, other)

  other_codes = Set.of(other.codes)
  other_links = Set.of(other.links)
  codes = reading.codes.filter(code => not other_codes.has(code))
  links = reading.links.filter(link => not other_links.has(link))
  codes.map(code => "only the {reader} reader has the code {code}")
    + links.map(link => "only the {reader} reader has the link {link}")
}
