// Sorts the rows of a file of trade figures by what a query makes of them.
import ./figures { WrittenFigures }
import ./matcher { SecondSpelling }
import ./mistake { Mistake }
import ./query { Query, is_kept, is_left_out_by_code, is_unknown_amount }
import ./rows { Row, RowReader }
import ./years { Span, Year }

// A row that isn't kept, so its code needn't be a number.
pub data LeftOut { year: Year, code: Text, group: List<Text> }

// What a file's rows show, apart from their figures. It may have no rows, or keep none.
pub type Extract {
  pub readonly query: Query,
  pub readonly years: Span? = none,
  pub readonly has_match: List<Bool>,                    // for each condition
  pub readonly second_spelling: SecondSpelling? = none,  // the file's first
  pub readonly left_out_by_code: List<LeftOut> = [],
  pub readonly unknown_amounts: List<LeftOut> = [],
  pub readonly rows: ProofOnly<List<Row>> = proof_only([]),  // as the RowReader gave them
}
  // The years run from the earliest row's to the latest's, whether those are kept or not.
  claim if @years is some(span) { are_years_of(@rows, span) } else { @rows.is_empty() }
  // Each row that's left out only by the conditions on `code`, or only for an empty amount, is
  // noted, and no other is.
  claim are_just(
    @left_out_by_code,
    @rows,
    row => is_left_out_by_code(@query.conditions, row.matched),
  )
  claim are_just(@unknown_amounts, @rows, row => is_unknown_amount(@query, row.matched))
  claim every row in @rows { row.group.size == @query.by.size }

pub spec fn Extract.kept_rows(self) -> [Row] {
  @rows.filter(row => is_kept(@query.conditions, row.matched))
}

// Reads a file, and returns what its rows show along with the figures of those that are kept. It
// fails at a mistake in the header, or at the first malformed row.
pub fn Extract.read(text: Str, query: Query) -> (Extract, WrittenFigures) {
  claim if succeeds {
    result.0.query == query and result.1.rows == result.0.kept_rows()
  }

  var reader = RowReader.new(text, query), written = WrittenFigures.new()
  var extract = Extract { query, has_match: List.filled(query.conditions.size, false) }
  while reader.next() is some(row) {
    // Each row so far has become a figure exactly if the conditions keep it.
    invariant extract.query == query and written.rows == extract.kept_rows()

    year = years.parse(row.year)
      else fail Mistake { line: row.line, message: "`{row.year}` isn't a year" }
    keeps_row = query.keeps(row.matched)
    extract.note(row, year, keeps_row)
    if keeps_row { written.add(row, year) }
  }

  extract.second_spelling = reader.second_spelling()
  (extract, written)
}

fn Extract.note(edit self, row: Row, year: Year, keeps_row: Bool) {
  proved require year == value_of_digits(row.year, 10) and row.group.size == @query.by.size
  proved require keeps_row == is_kept(@query.conditions, row.matched)

  claim @query == old @query and @rows == old @rows + [row]

  @rows = proof_only(@rows + [row])
  @years = @years?.including(year) else Span { first: year, last: year }
  for id in row.matched { @has_match[id] = true }
  if keeps_row { return }
  if @query.leaves_out_by_code(row.matched) { @left_out_by_code.push(left_out(row, year)) }
  if @query.has_unknown_amount(row.matched) { @unknown_amounts.push(left_out(row, year)) }
}

fn left_out(row: Row, year: Year) -> LeftOut { LeftOut { year, code: row.code, group: row.group } }

spec fn are_years_of(rows: [Row], span: Span) -> Bool {
  (every row in rows { span.first <= value_of_digits(row.year, 10) <= span.last })
    and (any row in rows { value_of_digits(row.year, 10) == span.first })
    and any row in rows { value_of_digits(row.year, 10) == span.last }
}

// Whether a list has all the rows of some kind, and no others.
spec fn are_just(listed: [LeftOut], rows: [Row], is_of_kind: fn(Row) -> Bool) -> Bool {
  (every each in listed {
    any row in rows { is_of_kind(row) and each.is_from(row) }
  })
    and every row in rows {
      if is_of_kind(row) {
        any each in listed { each.is_from(row) }
      }
    }
}

spec fn LeftOut.is_from(self, row: Row) -> Bool {
  @year == value_of_digits(row.year, 10) and @code == row.code and @group == row.group
}
