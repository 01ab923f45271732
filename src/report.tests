import decimal
import ./old_reader { FullLink, OldReader }
import ./sales { Sale, breakdown_of, cell_by_hand, random_sales, years_in }
import ./samples { SampleYear, span_of }

// The row for 2019 is outside the chosen years, and brings every value to two places.
fn extract_of(sales: [Sale]) -> Text {
  rows = sales.map(sale => {
    "{sale.year},{sale.number},{decimal.text(sale.cents, 2).without_trailing_zeros()}\n"
  })

  "year,code,value\n{rows.join("")}2019,9,0.01"
}

test "both forms of a series match sums by hand" (seed: u64, one: SampleYear, other: SampleYear) {
  tables = samples.random_tables(seed, _ => {})
  sales = random_sales(seed, tables)
  read = history.read(tables)
  span = span_of(one, other)
  chosen = years_in(span)
  grouped = Families.of(read, span)
  as_csv = series_csv(read, breakdown_of(read, span, extract_of(sales)))
  as_table = series_table(read, breakdown_of(read, span, extract_of(sales)))
  table_rows = as_table.lines().map(line => line.words().list().join(" "))

  var all_codes = List<Str>()
  for at, line in as_csv.lines()[1..] {
    row = line.split(',').list()
    codes = row[chosen.size + 1].words().list()
    cells = chosen.map(year => cell_by_hand(sales, codes, year))
    expect line.starts_with("F{at + 1},{cells.map(cell => cell else "").join(",")},")
    expect table_rows[at + 1] == "F{at + 1} {cells.map(cell => cell else "-").join(" ")}"
    expect table_rows.has("F{at + 1}: {codes.join(" ")}")
    all_codes.extend(codes)
  }

  expect sales.all(
    sale => not span.has(sale.year) or all_codes.count(code => code == sale.code) == 1
  )
  totals = chosen.map(year => cell_by_hand(sales, all_codes, year) else "-")
  expect table_rows[grouped.count + 1] == "total {totals.join(" ")}"
}

// Words the rules that link a family's printed codes, from the old reader's links alone.
fn changes_by_hand(all: [FullLink], codes: [Str], span: Span) -> List<Text> {
  var changes = List<Text>()
  for rule in all.chunks_by(link => link.line) {
    year = rule[0].year
    is_joining = rule.any(link => link.source != link.target and codes.has("{link.target}"))
    if not (is_joining and span.has(year - 1) and span.has(year)) { continue }
    sources = Set.of(rule.map(link => link.source.number)).keys().join(" ")
    targets = Set.of(rule.map(link => link.target.number)).keys().join(" ")
    name = name_by_hand(rule, all.filter(link => link.year == year))
    changes.push("{year} {name}, line {rule[0].line}: {sources} -> {targets}")
  }

  changes
}

// A source splits if its goods also go elsewhere, or stay. A target merges in the same way.
fn name_by_hand(rule: [FullLink], of_year: [FullLink]) -> Text {
  var splits = false, merges = false
  for link in rule {
    if link.source != link.target {
      if link.source.years.last >= link.year { splits = true }
      if link.target.years.first < link.year { merges = true }
    }

    for other in of_year {
      if other.source == link.source and other.target != link.target { splits = true }
      if other.target == link.target and other.source != link.source { merges = true }
    }
  }

  match (splits, merges) {
    (false, false) => "renumbering"
    (true, false) => "split"
    (false, true) => "merger"
    (true, true) => "split and merger"
  }
}

test "a family is printed with all its changes" (seed: u64, one: SampleYear, other: SampleYear) {
  tables = samples.random_tables(seed, _ => {})
  old_links = OldReader.read(tables).links
  read = history.read(tables)
  for span in [read.catalog.years, span_of(one, other)] {
    grouped = Families.of(read, span)
    as_csv = series_csv(read, breakdown_of(read, span, extract_of([])))
    as_text = groupings(read, grouped)
    for at, family in as_text.split_text("\nF").list()[1..] {
      lines = family.lines()
      codes = lines[0].words().list()[1..]
      changes = changes_by_hand(old_links, codes, span)
      expect lines[1..].join("\n") == changes.map(change => "  {change}").join("\n")
      cell = if changes.is_empty() { "" } else { "\"{changes.join("; ")}\"" }
      expect as_csv.lines()[at + 1].ends_with(",{codes.join(" ")},{cell}")
    }
  }
}
