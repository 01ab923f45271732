// Reads annual trade figures from CSV, exactly and at any size.
import big { Integer }
import ./decimals { add_zeros, is_worth, parse_value, places_of }
import ./matcher { NearMiss }
import ./mistake { BadOptions, Mistake }
import ./query { Query, is_cut, is_kept, is_unknown }
import ./rows { Row, RowReader, no_figures }
import ./tables { Number }
import ./years { Span, Year }

// `units` counts in the last of the Trade's decimal places, so with two places 150 is 1.50.
// `group` has the row's cells in the `--by` columns.
pub data Figure { line: Int, year: Year, number: Number, units: Integer, group: List<Text> }

// A row that isn't kept, so its code needn't be a number.
pub data LeftOut { year: Year, code: Text, group: List<Text> }

pub type Trade {
  pub readonly query: Query,
  pub readonly figures: List<Figure>,
  pub readonly years: Span,
  pub readonly places: Size,  // the most decimal places that any figure was written with
  pub readonly near_miss: NearMiss?,  // the file's first
  pub readonly cut: List<LeftOut>,  // the rows that only the conditions on `code` leave out
  pub readonly unknown: List<LeftOut>,  // those that are left out only for an empty amount
  pub readonly rows: ProofOnly<List<Row>>,  // as the CSV reader gave them
  kept: ProofOnly<List<Row>>,
}
  // Each kept row is one figure, which is worth exactly what was written, and no other row is.
  claim @kept == @rows.filter(row => is_kept(@query.conditions, row.matched))
  claim @figures.size == @kept.size
    and every at, figure in @figures { is_read_from(figure, @places, @kept[at]) }
  claim any row in @kept { places_of(row.value) == @places }
  claim every figure in @figures { figure.group.size == @query.by.size }
  // The years run from the earliest row's to the latest's, whether those are kept or not.
  claim are_years_of(@rows, @years)
  // Each row of these two kinds is noted, and no other is.
  claim are_just(@cut, @rows, row => is_cut(@query.conditions, row.matched))
  claim are_just(@unknown, @rows, row => is_unknown(@query, row.matched))
  claim every row in @unknown { row.group.size == @query.by.size }

// The figures of one group. With no `--by` and no cells, that's all of them.
pub spec fn Trade.figures_in(self, cells: [Text]) -> [Figure] {
  @figures.filter(figure => figure.group == cells)
}

spec fn are_years_of(rows: [Row], span: Span) -> Bool {
  (every row in rows { span.first <= value_of_digits(row.year, 10) <= span.last })
    and (any row in rows { value_of_digits(row.year, 10) == span.first })
    and any row in rows { value_of_digits(row.year, 10) == span.last }
}

// Whether a list has all the rows of some kind, and no others.
spec fn are_just(listed: [LeftOut], rows: [Row], is_of_kind: fn(Row) -> Bool) -> Bool {
  (every each in listed {
    any row in rows { is_of_kind(row) and each.is_from(row) }
  })
    and every row in rows {
      if is_of_kind(row) {
        any each in listed { each.is_from(row) }
      }
    }
}

spec fn LeftOut.is_from(self, row: Row) -> Bool {
  @year == value_of_digits(row.year, 10) and @code == row.code and @group == row.group
}

spec fn is_read_from(figure: Figure, places: Int, row: Row) -> Bool {
  figure.year == value_of_digits(row.year, 10)
    and figure.number == row.code
    and figure.group == row.group
    and is_worth(row.value, figure.units.value(), places)
}

pub fn parse(text: Str, query: Query = Query {}) -> Trade {
  var figures = List<Figure>(), written_places = List<Size>()
  var cut = List<LeftOut>(), unknown = List<LeftOut>()
  var span: Span? = none, has_match = List.filled(query.conditions.size, false)
  var rows: ProofOnly<List<Row>> = proof_only([]), kept: ProofOnly<List<Row>> = proof_only([])
  var reader = RowReader.new(text, query)
  while reader.next() is some(row) {
    // Each row so far has become a figure exactly if the conditions keep it.
    invariant kept == rows.filter(each => is_kept(query.conditions, each.matched))
    invariant figures.size == kept.size and written_places.size == kept.size
    invariant every at, figure in figures { is_read_from(figure, written_places[at], kept[at]) }
    invariant every at, own in written_places { own == places_of(kept[at].value) }
    invariant if span is some(so_far) { are_years_of(rows, so_far) } else { rows.is_empty() }
    invariant are_just(cut, rows, each => is_cut(query.conditions, each.matched))
    invariant are_just(unknown, rows, each => is_unknown(query, each.matched))

    line = row.line
    note_row(edit rows, row)
    year = years.parse(row.year) else fail Mistake { line, message: "`{row.year}` isn't a year" }
    span = span?.including(year) else Span { first: year, last: year }
    for id in row.matched { has_match[id] = true }
    if not query.keeps(row.matched) {
      if query.cuts(row.matched) { cut.push(left_out(row, year)) }
      if query.lacks_amount(row.matched) { unknown.push(left_out(row, year)) }
      continue
    }

    note_row(edit kept, row)
    number = Number.of(row.code) else fail Mistake { line, message: "`{row.code}` isn't a code" }
    (units, own_places) = parse_value(row.value)
      else fail Mistake { line, message: "`{row.value}` isn't a value, such as 1200 or -3.50" }
    figures.push(Figure { line, year, number, units, group: row.group })
    written_places.push(own_places)
  }

  if has_match.find(false) is some(id) {
    fail BadOptions { message: "no row matches `{query.conditions[id].written}`" }
  }

  all_years = span else fail no_figures
  places = written_places.max()
    else fail BadOptions { message: "the conditions together keep no row" }
  for at, edit figure in figures {
    invariant every id, each in figures {
      is_read_from(each, if id < at { places } else { written_places[id] }, kept[id])
    }

    add_zeros(edit figure.units, places - written_places[at])
    proof power_of_sum(
      10,
      written_places[at] - places_of(kept[at].value),
      places - written_places[at],
    )
  }

  near_miss = reader.near_miss()
  Trade { query, figures, years: all_years, places, near_miss, cut, unknown, rows, kept }
}

fn left_out(row: Row, year: Year) -> LeftOut { LeftOut { year, code: row.code, group: row.group } }

fn note_row(edit rows: ProofOnly<List<Row>>, row: Row) { rows = proof_only(rows + [row]) }
