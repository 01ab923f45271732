// Words what the commands print.
import big { Integer }
import csv
import unicode
import ./breakdown { Breakdown, Group, Place }
import ./catalog { Catalog, CodeId }
import ./causes { Cause, Explanation }
import ./decimals { is_worth, value_text }
import ./families { Families, FamilyId, family_name }
import ./history { History }
import ./query { Query }
import ./series { Column, families_add_up }
import ./trade { Trade }
import ./years { Span }

pub fn agreement(history: History) -> Text {
  codes = history.catalog.codes.size.with_noun("code", "codes")
  link_count = history.links().size.with_noun("link", "links")
  "Both readers agree on {codes} and {link_count}, for {history.catalog.years}.\n"
}

pub fn links(history: History) -> Text {
  codes = history.catalog.codes
  var text = ""
  for link in history.links() {
    text.add("{link.year}, line {link.line}: {codes[link.source]} -> {codes[link.target]}\n")
  }

  text
}

// Lists each family's codes, with the changes that joined them below.
pub fn groupings(history: History, families: Families) -> Text {
  proved require families.are_of(history)

  var text = "{families.count.with_noun("family", "families")} for {families.years}\n"
  for family, explanation in causes.explain(history, families) {
    text.add("{family_name(family)}: {members_text(explanation)}\n")
    for cause in explanation.causes { text.add("  {cause_text(history.catalog, cause)}\n") }
  }

  text
}

// A table with a row for each of a group's families, a row for its total and a column for each
// year, and then the groupings.
pub fn series_table(history: History, take made: Breakdown) -> Text {
  proved require made.is_from(history)

  Breakdown { finder, traded, groups } = take made
  families = finder.families
  explanations = causes.explain(history, families)
  var rows = List<List<Text>>()
  rows.push(headings(traded.extract.query, families.years))
  for group in take groups {
    labels: List<Text> = group.cells.map(cell => if cell.is_empty() { "(blank)" } else { cell })
    for family in group.listed {
      cells = group.columns.map(
        column => family_cell(traded, group, column, family, explanations[family]) else "-"
      )
      rows.push(labels + [family_name(family)] + cells)
    }

    rows.push(
      labels + ["total"] + group.columns.map(column => total_cell(traded, group, column) else "-")
    )
  }

  alignments = List.filled_by(rows[0].size, at => {
    if at <= traded.extract.query.by.size { unicode.Align.left } else { unicode.Align.right }
  })

  "{unicode.format_table(rows, alignments)}\n{groupings(history, families)}"
}

// A row for each of a group's families, with its codes and changes. There are no rows of totals, so
// that summing a column doesn't count the trade twice.
pub fn series_csv(history: History, take made: Breakdown) -> Text {
  proved require made.is_from(history)

  Breakdown { finder, traded, groups } = take made
  families = finder.families
  explanations = causes.explain(history, families)
  descriptions = explanations.map(explanation => codes_and_changes(history.catalog, explanation))
  var writer = csv.Writer.for_programs(',', line_ending: :lf)
  writer.write_row(csv_headings(traded.extract.query, families.years))
  for group in take groups {
    for family in group.listed {
      cells = group.columns.map(
        column => family_cell(traded, group, column, family, explanations[family]) else ""
      )
      writer.write_row((copy group.cells) + [family_name(family)] + cells + descriptions[family])
    }
  }

  writer.take_text()
}

fn codes_and_changes(catalog: Catalog, explanation: Explanation) -> List<Text> {
  changes = explanation.causes.map(cause => cause_text(catalog, cause))
  [members_text(explanation), changes.join("; ")]
}

fn headings(query: Query, years: Span) -> List<Text> {
  var names = query.by + ["family"]
  for year in years.first..=years.last { names.push("{year}") }
  names
}

pub fn csv_headings(query: Query, years: Span) -> List<Text> {
  headings(query, years) + ["codes", "changes"]
}

// A 0 would say that nothing was traded, so a cell with no figure is none if the group has no
// figures that year, the family had no code that year, or an amount is unknown.
fn family_cell(
  traded: Trade,
  group: Group,
  column: Column,
  family: FamilyId,
  explanation: Explanation,
) -> Text? {
  proved require families_add_up(column, traded.figures_in(group.cells))

  claim shows(result, column.units_of(family), traded.places)
  claim if column.by_family.has(family) { result is not none }
  claim if group.unknown_amounts.has(Place { year: column.year, family }) {
    column.by_family.has(family) or result is none
  }

  if column.by_family.get(family) is some(units) { return value_text(units, traded.places) }
  if group.unknown_amounts.has(Place { year: column.year, family }) { return none }
  is_in_force = explanation.members.any(code => code.years.has(column.year))
  if not (column.has_figures() and is_in_force) { return none }
  value_text(Integer.from_int(0), traded.places)
}

fn total_cell(traded: Trade, group: Group, column: Column) -> Text? {
  proved require families_add_up(column, traded.figures_in(group.cells))
  proved require column.has_figures() or column.total.value() == 0

  claim shows(result, column.total.value(), traded.places)

  if column.has_figures() { value_text(column.total, traded.places) } else { none }
}

// A cell has the exact amount, and a blank one never hides any trade.
spec fn shows(cell: Text?, units: Int, places: Int) -> Bool {
  if cell is some(text) { is_worth(text, units, places) } else { units == 0 }
}

fn members_text(explanation: Explanation) -> Text {
  explanation.members.map(code => "{code}").join(" ")
}

fn cause_text(catalog: Catalog, cause: Cause) -> Text {
  change = cause.change
  rule = "{numbers_text(catalog, change.sources)} -> {numbers_text(catalog, change.targets)}"
  "{change.year} {cause.kind.label}, line {change.line}: {rule}"
}

fn numbers_text(catalog: Catalog, ids: [CodeId]) -> Text {
  ids.map(id => catalog.codes[id].number[..]).join(" ")
}
