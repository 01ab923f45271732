// Checks both forms of a series against sums by hand, with random conditions and groups.
import csv
import decimal
import random
import ./extract { Extract }
import ./families { Families }
import ./mistake { BadFile, BadOptions }
import ./query { Query }
import ./report
import ./sales {
  Sale, breakdown_of, cell_by_hand, family_by_hand, members_of, random_late_sales, random_sales,
  was_in_force, years_in,
}
import ./samples { SampleYear, span_of }
import ./years { Span }

test "chosen rows and groups match sums by hand" (seed: u64, one: SampleYear, other: SampleYear) {
  tables = samples.random_tables(seed, _ => {})
  span = span_of(one, other)
  check(Case.draw(seed, random_sales(seed, tables), span, allows_late: false), history.read(tables))
}

test "late figures match sums by hand" (seed: u64, one: SampleYear, other: SampleYear) {
  tables = samples.random_tables(seed, _ => {})
  span = span_of(one, other)
  sales = random_late_sales(seed, tables) + random_sales(seed, tables)
  check(Case.draw(seed, sales, span, allows_late: each(true, false)), history.read(tables))
}

test "unknown amounts match cells by hand" (seed: u64, one: SampleYear, other: SampleYear) {
  var rng = random.new(~seed)
  tables = samples.random_tables(seed, _ => {})
  span = span_of(one, other)
  sales = random_late_sales(seed, tables).map(sale => Sale { ..sale, is_known: false })
    + random_sales(seed, tables).map(sale => Sale { ..sale, is_known: rng.below(3) > 0 })
  check(Case.draw(seed, sales, span, allows_late: each(true, false)), history.read(tables))
}

fn check(case: Case, read: History) {
  if case.conditions_refusal() is some(message) {
    expect case.run(read) fails BadOptions { message }
    return
  }

  years = case.rows.map(row => row.sale.year)
  found = Extract.read(case.extract(), case.query()).0.years
  expect found is some(span) and years.min() == span.first and years.max() == span.last
  if case.late().any(row => not case.allows_late or row.sale.year == case.span.first) {
    expect case.run(read) fails BadFile { .. }
    return
  }

  made = case.run(read)
  expect made.finder.late_count(made.traded.figures) == case.late().size
  check_csv(case, read, report.series_csv(read, made))
  check_table(case, read, report.series_table(read, made))
}

// This leaves out the last column, which has the changes.
fn check_csv(case: Case, read: History, text: Str) {
  members = members_of(read, case.span)
  var expected: List<List<Text>> = [case.headings() + ["codes"]]
  for line in case.lines_by_hand(members) {
    at = line.family else continue
    cells: List<Text> = line.cells.map(cell => cell else "")
    expected.push(line.key + ["F{at + 1}"] + cells + [copy members[at]])
  }

  expect csv.rows(text, ',').map(row => copy row[..row.size - 1]) == expected
}

fn check_table(case: Case, read: History, text: Str) {
  var expected: List<Text> = [case.headings().join(" ")]
  for line in case.lines_by_hand(members_of(read, case.span)) {
    label = line.key.map(cell => if cell == "" { "(blank) " } else { "{cell} " }).join("")
    name = if line.family is some(at) { "F{at + 1}" } else { "total" }
    expected.push("{label}{name} {line.cells.map(cell => cell else "-").join(" ")}")
  }

  (table_part, list_part) = text.cut_text("\n\n")
  expect table_part.lines().map(line => line.words().list().join(" ")) == expected
  expect list_part == report.groupings(read, Families.of(read, case.span))
}

// The rows of a file, and the options that it's read with.
data Case {
  rows: List<Tagged>,
  choices: List<Choice>,
  by: List<Size>,
  span: Span,
  allows_late: Bool,
}

// A sale's cells in the columns c0, c1 and c2.
data Tagged { sale: Sale, tags: List<Text> }
data Choice { is_wanted: Bool, column: Size, tag: Text }

// These sort in another order by UTF-16, by a dictionary, or if a group's cells are joined.
const tags: List<Text> = ["", "a", "a b", "B", "é", "\u{ff5e}", "\u{1f600}"]

fn Case.draw(seed: u64, all_sales: [Sale], span: Span, allows_late: Bool) -> Case {
  var rng = random.new(seed), by: List<Size> = [0, 1, 2]
  rng.shuffle(edit by)
  by.truncate(rng.below(4))
  rows = all_sales.map(sale => {
    Tagged { sale, tags: List.filled_by(3, column => copy tags[rng.below(3 + 2 * column)]) }
  })

  choices = List.filled_by(rng.below(5), _ => {
    column = rng.below(3)
    Choice { is_wanted: rng.below(3) > 0, column, tag: tags[rng.below(3 + 2 * column)] }
  })

  Case { rows, choices, by, span, allows_late }
}

fn Case.run(self, read: History) -> Breakdown {
  from read

  breakdown_of(read, @span, @extract(), @query(), @allows_late)
}

fn Case.query(self) -> Query {
  wanted = @choices.filter(choice => choice.is_wanted).map(condition_of)
  var unwanted = @choices.filter(choice => not choice.is_wanted).map(condition_of)
  if @rows.any(row => not row.sale.is_known) { unwanted.push("kg=") }
  Query.new(wanted, unwanted, "kg", @by.map(column => "c{column}"))
}

fn condition_of(choice: Choice) -> Text { "c{choice.column}={choice.tag}" }

// The known rows that should be left out have a code and an amount that can't be read.
fn Case.extract(self) -> Text {
  lines = @rows.map(row => {
    figure = if not row.sale.is_known {
      "{row.sale.number}, "
    } else if is_kept_by_hand(row, @choices) {
      "{row.sale.number},{decimal.text(row.sale.cents, 2)}"
    } else {
      "TOTAL,n/a"
    }

    "{row.sale.year},{row.tags.join(" ,\t")},{figure}"
  })

  "year,c0,c1,c2,code,kg\n{lines.join("\n")}"
}

fn is_kept_by_hand(row: Tagged, choices: [Choice]) -> Bool {
  for column, tag in row.tags {
    named = choices.filter(choice => choice.column == column)
    if named.any(choice => not choice.is_wanted and choice.tag == tag) { return false }
    allowed = named.filter(choice => choice.is_wanted).map(choice => copy choice.tag)
    if not (allowed.is_empty() or allowed.has(tag)) { return false }
  }

  true
}

fn Case.kept(self) -> List<Tagged> {
  @rows.filter(row => row.sale.is_known and is_kept_by_hand(row, @choices))
}

fn Case.late(self) -> List<Tagged> {
  @kept().filter(row => @span.has(row.sale.year) and not was_in_force(row.sale.code, row.sale.year))
}

fn Case.conditions_refusal(self) -> Text? {
  slips = @choices.filter(choice => @rows.all(row => row.tags[choice.column] != choice.tag))
  if (slips.first_where(choice => choice.is_wanted) else slips.first()) is some(slip) {
    return "no row matches `{condition_of(slip)}`"
  }

  if @kept().is_empty() { "the conditions together keep no row" } else { none }
}

fn Case.headings(self) -> List<Text> {
  @by.map(column => "c{column}") + ["family"] + years_in(@span).map(year => "{year}")
}

// A line of a series. A group's total has no family.
data Line { key: List<Text>, family: Size?, cells: List<Text?> }

fn Case.lines_by_hand(self, members: [Text]) -> List<Line> {
  chosen = years_in(@span)
  all_codes = members.flat_map(codes => codes.words().list())
  unknown_amounts = @rows.filter(row => {
    not row.sale.is_known
      and is_kept_by_hand(row, @choices)
      and family_by_hand(row.sale, members, @span, @allows_late) is not none
  })

  var lines = List<Line>()
  for (key, sales) in groups_by_hand(@kept() + unknown_amounts, @by) {
    traded_codes =
      sales.filter(sale => sale.is_known and @span.has(sale.year)).map(sale => copy sale.code)
    if not @by.is_empty() and traded_codes.is_empty() { continue }
    for family, text in members {
      codes = text.words().list()
      if not @by.is_empty() and not codes.any(code => traded_codes.has(code)) { continue }
      lines.push(Line { key, family, cells: chosen.map(year => cell_by_hand(sales, codes, year)) })
    }

    totals = chosen.map(year => cell_by_hand(sales, all_codes, year))
    lines.push(Line { key, family: none, cells: totals })
  }

  lines
}

// Returns each group's cells and sales, in order.
fn groups_by_hand(rows: [Tagged], by: [Size]) -> List<(List<Text>, List<Sale>)> {
  keys = rows.map(row => by.map(column => copy row.tags[column]))
  in_order =
    Set.of(keys).keys().sorted_by(key => key.map(cell => cell.char_list().map(c => Int(c))))
  in_order.map(key => {
    var sales = List<Sale>()
    for at, row in rows {
      if keys[at] == key { sales.push(row.sale) }
    }

    (key, sales)
  })
}
