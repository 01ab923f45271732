import decimal
import random
import ./mistake { BadFile, BadOptions }
import ./old_reader { FullLink, OldReader }
import ./query { Query }
import ./refusals { Request }
import ./samples
import ./tables as table_syntax
import ./years { Span }

// A row of trade, under a code as the reports print it, such as `11(2020-2022)`.
data Sale { year: Int, code: Text, number: Text, cents: Int, is_known: Bool = true }

// Trades at random under the old reader's codes, in no order, and not at all in one of the years.
fn random_sales(seed: u64, tables: Str) -> List<Sale> {
  var rng = random.new(seed), sales = List<Sale>()
  quiet_year = 2020 + rng.below(5)
  for code in OldReader.read(tables).codes {
    for year in code.years.first..=code.years.last {
      if year == quiet_year { continue }
      for _ in 0..rng.below(3) {
        cents = (rng.below(40) - 10) * Int(10).pow(rng.below(3))
        sales.push(Sale { year, code: "{code}", number: code.number, cents })
      }
    }
  }

  rng.shuffle(edit sales)
  sales
}

// Trades at random under the numbers that a table closes and doesn't open again, in its own year.
fn random_late_sales(seed: u64, tables: Str) -> List<Sale> {
  var rng = random.new(seed), sales = List<Sale>()
  codes = OldReader.read(tables).codes
  for current in table_syntax.parse(tables) {
    for entry in current.closed {
      if current.opened.any(opened => opened.number == entry.number) { continue }
      code = codes.first_where(
        code => code.number == entry.number and code.years.last == current.year - 1
      ) else panic("a table closes only codes that were in force")
      for _ in 0..rng.below(3) {
        cents = (rng.below(9) - 2) * 25
        sales.push(Sale { year: current.year, code: "{code}", number: code.number, cents })
      }
    }
  }

  sales
}

fn breakdown_of(
  read: History,
  span: Span,
  extract: Str,
  query: Query = Query {},
  allows_late: Bool = false,
) -> Breakdown {
  from read

  refusals.checked_breakdown(
    read,
    Request { query, from: span.first, to: span.last, allows_late },
    "extract",
    extract,
  )
}

// The row for 2019 is outside the chosen years, and brings every value to two places.
fn trade_of(sales: [Sale]) -> Text {
  rows = sales.map(sale => {
    "{sale.year},{sale.number},{decimal.text(sale.cents, 2).without_trailing_zeros()}\n"
  })

  "year,code,value\n{rows.join("")}2019,9,0.01"
}

// What a reader would work out by hand, from the figures and a family's printed codes.
fn cell_by_hand(sales: [Sale], codes: [Str], year: Int) -> Text? {
  of_year = sales.filter(sale => sale.year == year and sale.is_known)
  has_sale = of_year.any(sale => codes.has(sale.code))
  if not has_sale and sales.any(sale => sale.year == year and codes.has(sale.code)) { return none }
  if of_year.is_empty() or not (has_sale or codes.any(code => was_in_force(code, year))) {
    return none
  }

  decimal.text(of_year.sum(sale => if codes.has(sale.code) { sale.cents } else { 0 }), 2)
}

fn was_in_force(code: Str, year: Int) -> Bool {
  (first, last) = (code.cut('(').1 else "").trim_suffix(")").cut('-')
  first <= "{year}" and "{year}" <= (last else first)
}

type SampleYear = Int where 2020 <= it <= 2024

test "both forms of a series match sums by hand" (seed: u64, one: SampleYear, other: SampleYear) {
  tables = samples.random_tables(seed, _ => {})
  sales = random_sales(seed, tables)
  read = history.read(tables)
  span = Span { first: min(one, other), last: max(one, other) }
  chosen = List.filled_by(span.last - span.first + 1, at => span.first + at)
  grouped = Families.of(read, span)
  as_csv = series_csv(read, breakdown_of(read, span, trade_of(sales)))
  as_table = series_table(read, breakdown_of(read, span, trade_of(sales)))
  table_rows = as_table.lines().map(line => line.words().list().join(" "))

  var all_codes = List<Str>()
  for at, line in as_csv.lines()[1..] {
    row = line.split(',').list()
    codes = row[chosen.size + 1].words().list()
    cells = chosen.map(year => cell_by_hand(sales, codes, year))
    expect line.starts_with("F{at + 1},{cells.map(cell => cell else "").join(",")},")
    expect table_rows[at + 1] == "F{at + 1} {cells.map(cell => cell else "-").join(" ")}"
    expect table_rows.has("F{at + 1}: {codes.join(" ")}")
    all_codes.extend(codes)
  }

  expect sales.all(
    sale => not span.has(sale.year) or all_codes.count(code => code == sale.code) == 1
  )
  totals = chosen.map(year => cell_by_hand(sales, all_codes, year) else "-")
  expect table_rows[grouped.count + 1] == "total {totals.join(" ")}"
}

// Words the rules that link a family's printed codes, from the old reader's links alone.
fn changes_by_hand(all: [FullLink], codes: [Str], span: Span) -> List<Text> {
  var changes = List<Text>()
  for rule in all.chunks_by(link => link.line) {
    year = rule[0].year
    is_joining = rule.any(link => link.source != link.target and codes.has("{link.target}"))
    if not (is_joining and span.has(year - 1) and span.has(year)) { continue }
    sources = Set.of(rule.map(link => link.source.number)).keys().join(" ")
    targets = Set.of(rule.map(link => link.target.number)).keys().join(" ")
    name = name_by_hand(rule, all.filter(link => link.year == year))
    changes.push("{year} {name}, line {rule[0].line}: {sources} -> {targets}")
  }

  changes
}

// A source splits if its goods also go elsewhere, or stay. A target merges in the same way.
fn name_by_hand(rule: [FullLink], of_year: [FullLink]) -> Text {
  var splits = false, merges = false
  for link in rule {
    if link.source != link.target {
      if link.source.years.last >= link.year { splits = true }
      if link.target.years.first < link.year { merges = true }
    }

    for other in of_year {
      if other.source == link.source and other.target != link.target { splits = true }
      if other.target == link.target and other.source != link.source { merges = true }
    }
  }

  match (splits, merges) {
    (false, false) => "renumbering"
    (true, false) => "split"
    (false, true) => "merger"
    (true, true) => "split and merger"
  }
}

test "a family is printed with all its changes" (seed: u64, one: SampleYear, other: SampleYear) {
  tables = samples.random_tables(seed, _ => {})
  old_links = OldReader.read(tables).links
  read = history.read(tables)
  for span in [read.catalog.years, Span { first: min(one, other), last: max(one, other) }] {
    grouped = Families.of(read, span)
    as_csv = series_csv(read, breakdown_of(read, span, trade_of([])))
    as_text = groupings(read, grouped)
    for at, family in as_text.split_text("\nF").list()[1..] {
      lines = family.lines()
      codes = lines[0].words().list()[1..]
      changes = changes_by_hand(old_links, codes, span)
      expect lines[1..].join("\n") == changes.map(change => "  {change}").join("\n")
      cell = if changes.is_empty() { "" } else { "\"{changes.join("; ")}\"" }
      expect as_csv.lines()[at + 1].ends_with(",{codes.join(" ")},{cell}")
    }
  }
}

// A sale's cells in the columns c0, c1 and c2.
data Tagged { sale: Sale, tags: List<Text> }
data Choice { is_wanted: Bool, column: Size, tag: Text }

// These sort in another order by UTF-16, by a dictionary, or if a group's cells are joined.
const tags: List<Text> = ["", "a", "a b", "B", "é", "\u{ff5e}", "\u{1f600}"]

fn is_kept_by_hand(row: Tagged, choices: [Choice]) -> Bool {
  for column, tag in row.tags {
    named = choices.filter(choice => choice.column == column)
    if named.any(choice => not choice.is_wanted and choice.tag == tag) { return false }
    allowed = named.filter(choice => choice.is_wanted).map(choice => copy choice.tag)
    if not (allowed.is_empty() or allowed.has(tag)) { return false }
  }

  true
}

// The known rows that should be left out have a code and an amount that can't be read.
fn extract_of(rows: [Tagged], choices: [Choice]) -> Text {
  lines = rows.map(row => {
    figure = if not row.sale.is_known {
      "{row.sale.number}, "
    } else if is_kept_by_hand(row, choices) {
      "{row.sale.number},{decimal.text(row.sale.cents, 2)}"
    } else {
      "TOTAL,n/a"
    }

    "{row.sale.year},{row.tags.join(" ,\t")},{figure}"
  })

  "year,c0,c1,c2,code,kg\n{lines.join("\n")}"
}

fn query_of(choices: [Choice], by: [Size], has_unknown: Bool) -> Query {
  empty: List<Text> = if has_unknown { ["kg="] } else { [] }
  Query.new(
    choices.filter(choice => choice.is_wanted).map(choice => "c{choice.column}={choice.tag}"),
    choices.filter(choice => not choice.is_wanted).map(choice => "c{choice.column}={choice.tag}")
      + empty,
    "kg",
    by.map(column => "c{column}"),
  )
}

// Returns each group's cells and sales, in order.
fn groups_by_hand(rows: [Tagged], by: [Size]) -> List<(List<Text>, List<Sale>)> {
  keys = rows.map(row => by.map(column => copy row.tags[column]))
  in_order =
    Set.of(keys).keys().sorted_by(key => key.map(cell => cell.char_list().map(c => Int(c))))
  in_order.map(key => {
    var sales = List<Sale>()
    for at, row in rows {
      if keys[at] == key { sales.push(row.sale) }
    }

    (key, sales)
  })
}

test "chosen rows and groups match sums by hand" (seed: u64, one: SampleYear, other: SampleYear) {
  tables = samples.random_tables(seed, _ => {})
  span = Span { first: min(one, other), last: max(one, other) }
  check_extract(seed, tables, random_sales(seed, tables), span, allows_late: false)
}

test "late figures match sums by hand" (seed: u64, one: SampleYear, other: SampleYear) {
  tables = samples.random_tables(seed, _ => {})
  span = Span { first: min(one, other), last: max(one, other) }
  sales = random_late_sales(seed, tables) + random_sales(seed, tables)
  check_extract(seed, tables, sales, span, allows_late: each(true, false))
}

test "unknown amounts match cells by hand" (seed: u64, one: SampleYear, other: SampleYear) {
  var rng = random.new(~seed)
  tables = samples.random_tables(seed, _ => {})
  span = Span { first: min(one, other), last: max(one, other) }
  sales = random_late_sales(seed, tables).map(sale => Sale { ..sale, is_known: false })
    + random_sales(seed, tables).map(sale => Sale { ..sale, is_known: rng.below(3) > 0 })
  check_extract(seed, tables, sales, span, allows_late: each(true, false))
}

// Checks both forms of a series of some sales, with random conditions and groups.
fn check_extract(seed: u64, tables: Str, all_sales: [Sale], span: Span, allows_late: Bool) {
  var rng = random.new(seed), by: List<Size> = [0, 1, 2]
  rng.shuffle(edit by)
  by.truncate(rng.below(4))
  rows = all_sales.map(sale => {
    Tagged { sale, tags: List.filled_by(3, column => copy tags[rng.below(3 + 2 * column)]) }
  })

  choices = List.filled_by(rng.below(5), _ => {
    column = rng.below(3)
    Choice { is_wanted: rng.below(3) > 0, column, tag: tags[rng.below(3 + 2 * column)] }
  })

  query = query_of(choices, by, all_sales.any(sale => not sale.is_known))
  kept = rows.filter(row => row.sale.is_known and is_kept_by_hand(row, choices))
  has_slip = choices.any(choice => rows.all(row => row.tags[choice.column] != choice.tag))
  if has_slip or kept.is_empty() {
    expect trade.parse(extract_of(rows, choices), query) fails BadOptions { .. }
    return
  }

  traded = trade.parse(extract_of(rows, choices), query)
  years = rows.map(row => row.sale.year)
  expect years.min() == traded.years.first and years.max() == traded.years.last

  read = history.read(tables)
  chosen = List.filled_by(span.last - span.first + 1, at => span.first + at)
  grouped = Families.of(read, span)
  late =
    kept.filter(row => span.has(row.sale.year) and not was_in_force(row.sale.code, row.sale.year))
  if late.any(row => not allows_late or row.sale.year == span.first) {
    expect breakdown_of(read, span, extract_of(rows, choices), query, allows_late) fails BadFile {
      ..,
    }

    return
  }

  made = breakdown_of(read, span, extract_of(rows, choices), query, allows_late)
  expect made.finder.late_count(traded.figures) == late.size
  members = causes.explain(read, grouped).map(members_text)
  all_codes = members.flat_map(codes => codes.words().list())

  heading = by.map(column => "c{column}") + ["family"] + chosen.map(year => "{year}")
  var in_csv = List<List<Text>>(), in_table = List<Text>()
  in_csv.push(heading + ["codes"])
  in_table.push(heading.join(" "))
  unknown = rows.filter(row => {
    not row.sale.is_known
      and is_kept_by_hand(row, choices)
      and family_by_hand(row.sale, members, span, allows_late) is not none
  })

  for (key, sales) in groups_by_hand(kept + unknown, by) {
    traded_codes =
      sales.filter(sale => sale.is_known and span.has(sale.year)).map(sale => copy sale.code)
    if not by.is_empty() and traded_codes.is_empty() { continue }
    label = key.map(cell => if cell == "" { "(blank) " } else { "{cell} " }).join("")
    for at, text in members {
      codes = text.words().list()
      if not by.is_empty() and not codes.any(code => traded_codes.has(code)) { continue }
      cells = chosen.map(year => cell_by_hand(sales, codes, year))
      in_csv.push(key + ["F{at + 1}"] + cells.map(cell => cell else "") + [copy text])
      in_table.push("{label}F{at + 1} {cells.map(cell => cell else "-").join(" ")}")
    }

    totals = chosen.map(year => cell_by_hand(sales, all_codes, year) else "-")
    in_table.push("{label}total {totals.join(" ")}")
  }

  as_csv = csv.rows(series_csv(read, made), ',')
  expect as_csv.map(row => copy row[..row.size - 1]) == in_csv
  as_table = series_table(read, made)
  (table_part, list_part) = as_table.cut_text("\n\n")
  expect table_part.lines().map(line => line.words().list().join(" ")) == in_table
  expect list_part == groupings(read, grouped)
}

// The position of the family that lists a sale's code, if the sale would be counted.
fn family_by_hand(sale: Sale, members: [Text], span: Span, allows_late: Bool) -> Size? {
  if not (span.has(sale.year) and (allows_late or was_in_force(sale.code, sale.year))) {
    return none
  }

  members.find_where(codes => codes.words().has(sale.code))
}

test "conditions on `code` give all of a family's trade, or none" (seed: u64, first: SampleYear) {
  var rng = random.new(seed)
  tables = samples.random_tables(seed, _ => {})
  sales = random_late_sales(seed, tables) + random_sales(seed, tables)
  if sales.is_empty() { return }

  read = history.read(tables)
  span = Span { first, last: 2024 }
  grouped = Families.of(read, span)
  members = causes.explain(read, grouped).map(members_text)
  (allows_late, is_wanted) = (each(true, false), each(true, false))
  named = List.filled_by(1 + rng.below(3), _ => sales[rng.below(sales.size)].number[..])

  // Another condition leaves out some rows, among them all that would be refused if they were kept.
  var extract = "year,code,value,flow,c0\n2019,TOTAL,n/a,out,\n2019,9,0.01,in,"
  var kept = List<Sale>(), cut = List<Sale>()
  for sale in sales {
    is_chosen = named.has(sale.number) == is_wanted
    has_family = family_by_hand(sale, members, span, allows_late) is not none
    is_in = rng.below(4) > 0 and (has_family or not is_chosen or not span.has(sale.year))
    flow = if is_in { "in" } else { "out" }
    extract.add("\n{sale.year},{sale.number},{decimal.text(sale.cents, 2)},{flow},{rng.below(3)}")
    if is_in and is_chosen { kept.push(sale) } else if is_in { cut.push(sale) }
  }

  on_code = named.map(number => "code={number}")
  wanted = if is_wanted { on_code + ["code=9"] } else { [] }
  unwanted = if is_wanted { ["flow=out"] } else { on_code + ["flow=out"] }
  by: List<Text> = if rng.below(2) == 0 { ["c0"] } else { [] }
  query = Query.new(wanted, unwanted, "value", by)
  traded_families = kept.filter_map(sale => family_by_hand(sale, members, span, allows_late))
  for sale in cut {
    family = family_by_hand(sale, members, span, allows_late) else continue
    if not traded_families.has(family) { continue }
    message = "the conditions on `code` keep only part of F{family + 1} for {span}: they leave out {sale.number} in {sale.year}"
    expect breakdown_of(read, span, extract, query, allows_late) fails BadOptions { message }
    return
  }

  // A family with a figure then has the amounts that it has with no condition on `code`.
  whole = (kept + cut).filter(sale => family_by_hand(sale, members, span, allows_late) is not none)
  rows = csv.rows(series_csv(read, breakdown_of(read, span, extract, query, allows_late)), ',')
  for family in traded_families {
    codes = members[family].words().list()
    for year in span.first..=span.last {
      cells = rows
        .filter(row => row[by.size] == "F{family + 1}")
        .map(row => row[by.size + 1 + year - span.first].replace(".", ""))
      expect cells.filter_map(cell => cell.to_int()).sum()
        == whole.filter(sale => sale.year == year and codes.has(sale.code)).sum(sale => sale.cents)
    }
  }
}
