// Works out which codes there have been, and when each was in force.
import ./mistake { Mistake }
import ./tables { Number, Table, are_consecutive }
import ./years { Span }

// One meaning of a number. A number that's closed and opened again has a Code for each time.
pub data Code { number: Number, years: Span }

pub Code is Shown {
  fn text(self) -> Text { "{@number}({@years})" }
}

// A position in a Catalog's codes.
pub type CodeId = Size

pub type Catalog { pub readonly years: Span, pub readonly codes: List<Code> }
  // The codes are in order of number, which the lookups rely on.
  claim every j in 0..@codes.size {
    every i in 0..j { @codes[i].number <= @codes[j].number }
  }
  claim meanings_are_apart(@codes)

// Two meanings of a number never share a year, and the older one comes first.
pub spec fn meanings_are_apart(codes: [Code]) -> Bool {
  every j in 0..codes.size {
    every i in 0..j {
      if codes[i].number == codes[j].number { codes[i].years.last < codes[j].years.first }
    }
  }
}

pub fn Catalog.new(tables: [Table]) -> Catalog {
  require not tables.is_empty()
  proved require are_consecutive(tables)

  years = Span { first: tables[0].year, last: tables[tables.size - 1].year }
  var codes = List<Code>(), in_force = Map<Text, Size>()
  for index, current in tables {
    invariant meanings_are_apart(codes) and points_to_newest(in_force, codes)
    invariant is_up_to(years.first + index - 1, in_force, codes)

    for entry in current.closed {
      _ = in_force.swap_remove(entry.number) else fail Mistake {
        line: entry.line,
        message: "{entry.number} isn't open, so it can't close",
      }
    }

    for _, at in in_force {
      invariant meanings_are_apart(codes) and points_to_newest(in_force, codes)
      invariant every id, code in codes {
        if in_force.get(code.number) == id and not _rest.has(code.number) {
          code.years.last == current.year
        } else {
          code.years.last < current.year
        }
      }

      codes[at].years.last = current.year
    }

    for entry in current.opened {
      invariant meanings_are_apart(codes) and points_to_newest(in_force, codes)
      invariant is_up_to(current.year, in_force, codes)

      if in_force.has(entry.number) {
        fail Mistake { line: entry.line, message: "{entry.number} is already open" }
      }

      in_force[entry.number] = codes.size
      codes.push(Code {
        number: entry.number,
        years: Span { first: current.year, last: current.year },
      })
    }
  }

  codes.sort_by(code => code.number[..])
  Catalog { years, codes }
}

spec fn points_to_newest(in_force: Map<Text, Size>, codes: [Code]) -> Bool {
  every number, at in in_force {
    at < codes.size
      and codes[at].number == number
      and every later in at + 1..codes.size { codes[later].number != number }
  }
}

// The codes in force reach as far as this year, and the others end before it.
spec fn is_up_to(year: Int, in_force: Map<Text, Size>, codes: [Code]) -> Bool {
  every id, code in codes {
    if in_force.get(code.number) == id { code.years.last == year } else { code.years.last < year }
  }
}

// Returns what a number meant in a year, or none if it wasn't in force.
pub fn Catalog.find(self, number: Str, year: Int) -> CodeId? {
  // A number is never given a meaning from other years.
  claim if result is some(id) {
    id < @codes.size
      and @codes[id].number == number
      and @codes[id].years.first <= year <= @codes[id].years.last
  }

  // A code is found in each of its years.
  claim every id, code in @codes {
    if code.number == number and code.years.first <= year <= code.years.last { result == id }
  }

  for id in @first_from(number)..@codes.size {
    if @codes[id].number != number { break }
    if @codes[id].years.has(year) { return id }
  }

  none
}

// Returns the codes in force in a year whose numbers start with a prefix.
pub fn Catalog.under(self, prefix: Str, year: Int) -> List<CodeId> {
  claim every id: CodeId {
    result.has(id)
      == (id < @codes.size
        and @codes[id].number.starts_with(prefix)
        and @codes[id].years.first <= year <= @codes[id].years.last)
  }

  var ids = List<CodeId>()
  for id in @first_from(prefix)..@codes.size {
    if not @codes[id].number.starts_with(prefix) { break }
    if @codes[id].years.has(year) { ids.push(id) }
  }

  ids
}

fn Catalog.first_from(self, digits: Str) -> Size {
  @codes.partition_point(code => code.number < digits)
}
