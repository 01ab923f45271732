// Works out which codes there have been, and when each was in force.
import ./mistake { Mistake }
import ./tables { Number, Table }
import ./years { Span }

// One meaning of a number. A number that's closed and opened again has a Code for each time.
pub data Code { number: Number, years: Span }

pub Code is Shown {
  fn text(self) -> Text { "{@number}({@years})" }
}

// A position in a Catalog's codes.
pub type CodeId = Size

pub type Catalog {
  pub readonly years: Span,
  pub readonly codes: List<Code>,  // in order of number, and then of age
}

pub fn Catalog.new(tables: [Table]) -> Catalog {
  require not tables.is_empty()

  years = Span { first: tables[0].year, last: tables[tables.size - 1].year }
  var codes = List<Code>(), in_force = Map<Text, Size>()
  for current in tables {
    for entry in current.closed {
      _ = in_force.swap_remove(entry.number) else fail Mistake {
        line: entry.line,
        message: "{entry.number} isn't open, so it can't close",
      }
    }

    for _, at in in_force { codes[at].years.last = current.year }

    for entry in current.opened {
      if in_force.has(entry.number) {
        fail Mistake { line: entry.line, message: "{entry.number} is already open" }
      }

      in_force[entry.number] = codes.size
      codes.push(Code {
        number: entry.number,
        years: Span { first: current.year, last: current.year },
      })
    }
  }

  codes.sort_by(code => code.number[..])
  Catalog { years, codes }
}

// Returns what a number meant in a year, or none if it wasn't in force.
pub fn Catalog.find(self, number: Str, year: Int) -> CodeId? {
  // A number is never given a meaning from other years.
  claim if result is some(id) {
    id < @codes.size
      and @codes[id].number == number
      and @codes[id].years.first <= year <= @codes[id].years.last
  }

  for id in @first_from(number)..@codes.size {
    if @codes[id].number != number { break }
    if @codes[id].years.has(year) { return id }
  }

  none
}

// Returns the codes in force in a year whose numbers start with a prefix.
pub fn Catalog.under(self, prefix: Str, year: Int) -> List<CodeId> {
  var ids = List<CodeId>()
  for id in @first_from(prefix)..@codes.size {
    if not @codes[id].number.starts_with(prefix) { break }
    if @codes[id].years.has(year) { ids.push(id) }
  }

  ids
}

fn Catalog.first_from(self, digits: Str) -> Size {
  @codes.partition_point(code => code.number < digits)
}
