// Words what the commands print.
import big { Integer }
import csv
import unicode
import ./breakdown { Breakdown, Group, Place, are_groups_of }
import ./catalog { Catalog, CodeId }
import ./causes { Cause, Explanation }
import ./decimals { is_worth, value_text }
import ./families { Families, FamilyId, family_name }
import ./history { History }
import ./query { Query }
import ./series { Column, families_add_up }
import ./trade { Trade }
import ./years { Span }

pub fn agreement(history: History) -> Text {
  codes = history.catalog.codes.size.with_noun("code", "codes")
  link_count = history.links().size.with_noun("link", "links")
  "Both readers agree on {codes} and {link_count}, for {history.catalog.years}.\n"
}

pub fn links(history: History) -> Text {
  codes = history.catalog.codes
  var text = ""
  for link in history.links() {
    text.add("{link.year}, line {link.line}: {codes[link.source]} -> {codes[link.target]}\n")
  }

  text
}

// Lists each family's codes, with the changes that joined them below.
pub fn groupings(history: History, families: Families) -> Text {
  proved require families.are_of(history)

  groupings_text(history.catalog, families.years, causes.explain(history, families))
}

fn groupings_text(catalog: Catalog, years: Span, explanations: [Explanation]) -> Text {
  var text = "{explanations.size.with_noun("family", "families")} for {years}\n"
  for family, explanation in explanations {
    text.add("{family_name(family)}: {members_text(explanation)}\n")
    for cause in explanation.causes { text.add("  {cause_text(catalog, cause)}\n") }
  }

  text
}

// How the two forms of a series differ. The CSV has no rows of totals, so that summing a column
// doesn't count the trade twice.
table Form | blank_amount: Str | empty_group_cell: Str | has_totals: Bool {
  as_table | "-"               | "(blank)"             | true
  as_csv   | ""                | ""                    | false
}

// A table with a column for each year, and then the groupings.
pub fn series_table(history: History, take made: Breakdown) -> Text {
  proved require made.is_from(history)

  (query, years) = (made.traded.extract.query, made.finder.families.years)
  explanations = causes.explain(history, made.finder.families)
  var rows: List<List<Text>> = [headings(query, years)]
  alignments = List.filled_by(rows[0].size, at => {
    if at <= query.by.size { unicode.Align.left } else { unicode.Align.right }
  })

  each_row(made, explanations, :as_table, (row, _) => rows.push(row))
  "{unicode.format_table(rows, alignments)}\n{groupings_text(history.catalog, years, explanations)}"
}

// Each row ends with its family's codes and changes.
pub fn series_csv(history: History, take made: Breakdown) -> Text {
  proved require made.is_from(history)

  explanations = causes.explain(history, made.finder.families)
  descriptions = explanations.map(explanation => codes_and_changes(history.catalog, explanation))
  var writer = csv.Writer.for_programs(',', line_ending: :lf)
  writer.write_row(csv_headings(made.traded.extract.query, made.finder.families.years))
  each_row(made, explanations, :as_csv, (row, family) => {
    if family is some(id) { writer.write_row(row + descriptions[id]) }
  })

  writer.take_text()
}

// Passes on a row for each of a group's families, and then any row for its total, which has no
// family. This takes the breakdown so that each group's memory is freed once it's done.
fn each_row(
  take made: Breakdown,
  explanations: [Explanation],
  form: Form,
  handle: fn(take List<Text>, FamilyId?),
) {
  proved require are_groups_of(made.groups, made.finder, made.traded)

  Breakdown { traded, groups, .. } = take made
  for group in take groups {
    labels: List<Text> =
      group.cells.map(cell => if cell.is_empty() { form.empty_group_cell } else { cell })
    for family in group.listed {
      cells: List<Text> = group.columns.map(column => {
        family_cell(traded, group, column, family, explanations[family]) else form.blank_amount
      })

      handle((copy labels) + [family_name(family)] + cells, family)
    }

    if form.has_totals {
      cells: List<Text> =
        group.columns.map(column => total_cell(traded, group, column) else form.blank_amount)
      handle(labels + ["total"] + cells, none)
    }
  }
}

fn codes_and_changes(catalog: Catalog, explanation: Explanation) -> List<Text> {
  changes = explanation.causes.map(cause => cause_text(catalog, cause))
  [members_text(explanation), changes.join("; ")]
}

fn headings(query: Query, years: Span) -> List<Text> {
  var names = query.by + ["family"]
  for year in years.first..=years.last { names.push("{year}") }
  names
}

pub fn csv_headings(query: Query, years: Span) -> List<Text> {
  headings(query, years) + ["codes", "changes"]
}

// A 0 would say that nothing was traded, so a cell with no figure is none if the group has no
// figures that year, the family had no code that year, or an amount is unknown.
fn family_cell(
  traded: Trade,
  group: Group,
  column: Column,
  family: FamilyId,
  explanation: Explanation,
) -> Text? {
  proved require families_add_up(column, traded.figures_in(group.cells))

  claim shows(result, column.units_of(family), traded.places)
  claim if column.by_family.has(family) { result is not none }
  claim if group.unknown_amounts.has(Place { year: column.year, family }) {
    column.by_family.has(family) or result is none
  }

  if column.by_family.get(family) is some(units) { return value_text(units, traded.places) }
  if group.unknown_amounts.has(Place { year: column.year, family }) { return none }
  is_in_force = explanation.members.any(code => code.years.has(column.year))
  if not (column.has_figures() and is_in_force) { return none }
  value_text(Integer.from_int(0), traded.places)
}

fn total_cell(traded: Trade, group: Group, column: Column) -> Text? {
  proved require families_add_up(column, traded.figures_in(group.cells))
  proved require column.has_figures() or column.total.value() == 0

  claim shows(result, column.total.value(), traded.places)

  if column.has_figures() { value_text(column.total, traded.places) } else { none }
}

// A cell has the exact amount, and a blank one never hides any trade.
spec fn shows(cell: Text?, units: Int, places: Int) -> Bool {
  if cell is some(text) { is_worth(text, units, places) } else { units == 0 }
}

fn members_text(explanation: Explanation) -> Text {
  explanation.members.map(code => "{code}").join(" ")
}

fn cause_text(catalog: Catalog, cause: Cause) -> Text {
  change = cause.change
  rule = "{numbers_text(catalog, change.sources)} -> {numbers_text(catalog, change.targets)}"
  "{change.year} {cause.kind.label}, line {change.line}: {rule}"
}

fn numbers_text(catalog: Catalog, ids: [CodeId]) -> Text {
  ids.map(id => catalog.codes[id].number[..]).join(" ")
}
