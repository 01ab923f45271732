// Works out which codes there have been, and when each was in force.
import ./mistake { Mistake }
import ./tables { Entry, Number, Table, are_consecutive }
import ./years { Span, Year }

part proofs/catalog

// One meaning of a number. A number that's closed and opened again has a Code for each time.
pub data Code { number: Number, years: Span }

pub Code is Shown {
  fn text(self) -> Text { "{@number}({@years})" }
}

// A position in a Catalog's codes.
pub type CodeId = Size

pub type Catalog { pub readonly years: Span, pub readonly codes: List<Code> }
  // The codes are in order of number, which the lookups rely on.
  claim every j in 0..@codes.size {
    every i in 0..j { @codes[i].number <= @codes[j].number }
  }
  claim meanings_are_apart(@codes)

// Two meanings of a number never share a year, and the older one comes first.
pub spec fn meanings_are_apart(codes: [Code]) -> Bool {
  every j in 0..codes.size {
    every i in 0..j {
      if codes[i].number == codes[j].number { codes[i].years.last < codes[j].years.first }
    }
  }
}

// Each opening of a number makes a code, which lasts until a table next closes that number.
pub spec fn Catalog.is_made_from(self, tables: [Table]) -> Bool {
  tables.first()?.year == @years.first
    and tables.last()?.year == @years.last
    and (every current in tables { have_codes(current.opened, current.year, @codes) })
    and every code in @codes {
      is_unbroken(code, tables)
        and (code.years.last == @years.last or closes(tables, code.number, code.years.last + 1))
    }
}

spec fn have_codes(opened: [Entry], year: Int, codes: [Code]) -> Bool {
  every entry in opened {
    any code in codes { code.number == entry.number and code.years.first == year }
  }
}

// The table for a code's first year opens its number, and none for its later years closes it.
spec fn is_unbroken(code: Code, tables: [Table]) -> Bool {
  opens(tables, code.number, code.years.first)
    and every year in code.years.first + 1..=code.years.last {
      not closes(tables, code.number, year)
    }
}

spec fn opens(tables: [Table], number: Str, year: Int) -> Bool {
  any current in tables { current.year == year and names(current.opened, number) }
}

spec fn closes(tables: [Table], number: Str, year: Int) -> Bool {
  any current in tables { current.year == year and names(current.closed, number) }
}

spec fn names(entries: [Entry], number: Str) -> Bool {
  any entry in entries { entry.number == number }
}

pub fn Catalog.new(tables: [Table]) -> Catalog {
  require not tables.is_empty()
  proved require are_consecutive(tables)

  claim if succeeds { result.is_made_from(tables) }

  years = Span { first: tables[0].year, last: tables[tables.size - 1].year }
  var codes = List<Code>(), in_force = Map<Text, Size>()
  for index, current in tables {
    invariant are_right_so_far(codes, in_force, tables, index)
    invariant are_up_to(codes, in_force, years.first + index - 1)

    for done, entry in current.closed {
      invariant are_right_so_far(codes, in_force, tables, index)
      invariant every _, at in in_force { codes[at].years.last == current.year - 1 }
      invariant every closed in current.closed[..done] { not in_force.has(closed.number) }

      _ = in_force.swap_remove(entry.number) else fail Mistake {
        line: entry.line,
        message: "{entry.number} isn't open, so it can't close",
      }
    }

    prove every number, _ in in_force { not closes(tables, number, current.year) }
    for _, at in in_force {
      invariant are_right_so_far(codes, in_force, tables, index)
      invariant every _, id in in_force { codes[id].years.last >= current.year - 1 }
      invariant every id, code in codes {
        is_done = in_force.get(code.number) == id and not _rest.has(code.number)
        if is_done { code.years.last == current.year } else { code.years.last < current.year }
      }

      codes[at].years.last = current.year
    }

    for done, entry in current.opened {
      invariant are_right_so_far(codes, in_force, tables, index)
      invariant are_up_to(codes, in_force, current.year)
      invariant have_codes(current.opened[..done], current.year, codes)

      if in_force.has(entry.number) {
        fail Mistake { line: entry.line, message: "{entry.number} is already open" }
      }

      in_force[entry.number] = codes.size
      codes.push(Code {
        number: entry.number,
        years: Span { first: current.year, last: current.year },
      })
    }
  }

  codes.sort_by(code => code.number[..])
  Catalog { years, codes }
}

// Returns what a number meant in a year, or none if it wasn't in force.
pub fn Catalog.find(self, number: Str, year: Int) -> CodeId? {
  // A number is never given a meaning from other years.
  claim if result is some(id) {
    id < @codes.size
      and @codes[id].number == number
      and @codes[id].years.first <= year <= @codes[id].years.last
  }

  // A code is found in each of its years.
  claim every id, code in @codes {
    if code.number == number and code.years.first <= year <= code.years.last { result == id }
  }

  for id in @first_from(number)..@codes.size {
    if @codes[id].number != number { break }
    if @codes[id].years.has(year) { return id }
  }

  none
}

// Returns the code that a number meant until a year began. It's none if the number is in force in
// that year, even with a new meaning, since a reused number doesn't inherit its earlier one.
pub fn Catalog.find_closed(self, number: Str, year: Year) -> CodeId? {
  claim if result is some(id) { id < @codes.size }
  claim every id, code in @codes {
    (result == id)
      == (code.number == number and code.years.last == year - 1 and @find(number, year) is none)
  }

  if @find(number, year) is none { @find(number, year - 1) } else { none }
}

// Last year's code is found exactly if this year's table closes its number and doesn't reopen it.
pub proof fn closed_by_its_table(catalog: Catalog, tables: [Table], number: Str, year: Year) {
  require catalog.is_made_from(tables) and year <= catalog.years.last

  claim (catalog.find_closed(number, year) is not none)
    == (catalog.find(number, year - 1) is not none
      and closes(tables, number, year)
      and not opens(tables, number, year))
}

// Returns the codes in force in a year whose numbers start with a prefix.
pub fn Catalog.under(self, prefix: Str, year: Int) -> List<CodeId> {
  claim every id: CodeId {
    result.has(id)
      == (id < @codes.size
        and @codes[id].number.starts_with(prefix)
        and @codes[id].years.first <= year <= @codes[id].years.last)
  }

  var ids = List<CodeId>()
  for id in @first_from(prefix)..@codes.size {
    if not @codes[id].number.starts_with(prefix) { break }
    if @codes[id].years.has(year) { ids.push(id) }
  }

  ids
}

fn Catalog.first_from(self, digits: Str) -> Size {
  @codes.partition_point(code => code.number < digits)
}
