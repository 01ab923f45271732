// Reads a CSV file of trade figures a row at a time, and picks out the cells that a query needs.
import csv
import ./matcher { Matcher, SecondSpelling }
import ./mistake { Mistake }
import ./query { ConditionId, Query, column_name, trimmed }

pub data Row {
  line: Int,
  year: Text,
  code: Text,
  value: Text,                 // the cell in the summed column
  group: List<Text>,           // the cells in the `--by` columns
  matched: List<ConditionId>,  // the conditions that the row matches
}

pub type RowReader {
  reader: csv.Reader,
  cell_count: Size,
  year_at: Size,
  code_at: Size,
  value_at: Size,
  pub readonly group_at: List<Size>,
  matcher: Matcher,
}

pub const no_figures = Mistake { line: 1, message: "there are no figures" }

// This reads the header itself, since csv.named_reader wants even ignored columns' names to differ.
pub fn RowReader.new(text: Str, query: Query) -> RowReader {
  from text

  claim if succeeds { result.group_at.size == query.by.size }

  var reader = csv.reader(text, ',')
  if not advance(edit reader) { fail no_figures }
  names = reader.row.map(name => column_name(name))
  year_at = find_column(names, "year", reader.line)
  code_at = find_column(names, "code", reader.line)
  value_at = find_column(names, query.summed, reader.line)
  group_at = query.by.map(name => find_column(names, name, reader.line))
  tested_at = query.conditions.map(condition => find_column(names, condition.column, reader.line))
  matcher = Matcher.new(query.conditions, tested_at)
  RowReader { reader, cell_count: names.size, year_at, code_at, value_at, group_at, matcher }
}

// Returns none at the end of the file.
pub fn RowReader.next(edit self) -> Row? {
  claim @group_at == old @group_at
  claim if succeeds and result is some(row) { row.group.size == @group_at.size }

  if not advance(edit @reader) { return none }
  cells = @reader.row
  if cells.size != @cell_count {
    fail mistake_for(csv.ParseError { line: @reader.line, kind: :wrong_cell_count })
  }

  Row {
    line: @reader.line,
    year: trimmed(cells[@year_at]),
    code: trimmed(cells[@code_at]),
    value: trimmed(cells[@value_at]),
    group: @group_at.map(at => copy trimmed(cells[at])),
    matched: @matcher.read_row(@reader.line, cells),
  }
}

// The first in the rows that have been read.
pub fn RowReader.second_spelling(self) -> SecondSpelling? { @matcher.second_spelling }

fn advance(edit reader: csv.Reader) -> Bool {
  reader.next() catch error { fail mistake_for(error) }
}

fn mistake_for(error: csv.ParseError) -> Mistake {
  Mistake { line: error.line, message: "{error.kind.message()}" }
}

fn find_column(names: [Text], wanted: Str, line: Int) -> Size {
  at = names.find(wanted) else fail Mistake { line, message: "no column is named `{wanted}`" }
  if names[at + 1..].has(wanted) {
    fail Mistake { line, message: "two columns are named `{wanted}`" }
  }

  at
}
