// Adds up each family's trade, year by year.
import big { Integer }
import ./catalog { Catalog }
import ./families { Families, FamilyId }
import ./trade { Figure }
import ./years { Year }

// One year of the series. `by_family` has only the families with a figure, so that a column of a
// few figures is cheap, however many families there are.
pub data Column { year: Int, by_family: Map<FamilyId, Integer>, total: Integer }

pub fn Column.has_figures(self) -> Bool { not @by_family.is_empty() }

pub spec fn Column.units_of(self, family: FamilyId) -> Int {
  if @by_family.get(family) is some(units) { units.value() } else { 0 }
}

// Returns a column for each of the families' years, or none if a figure in one of them has no
// family.
pub fn columns(
  catalog: Catalog,
  families: Families,
  figures: [Figure],
  allows_late: Bool,
) -> List<Column>? {
  proved require families.codes == catalog.codes

  claim if result is some(all) { is_series_of(all, catalog, families, figures, allows_late) }

  claim (result is none) == has_unknown_code(catalog, families, figures, allows_late)

  var all = List<Column>()
  for year in families.years.first..families.years.last + 1 {
    all.push(try column_for(catalog, families, figures, allows_late, year))
  }

  all
}

pub spec fn has_unknown_code(
  catalog: Catalog,
  families: Families,
  figures: [Figure],
  allows_late: Bool,
) -> Bool {
  any figure in figures {
    families.years.first <= figure.year <= families.years.last
      and is_refused(catalog, families, figure, allows_late)
  }
}

// A figure needs a code in force, unless it's late and the code that closed has a chosen year.
pub spec fn is_refused(
  catalog: Catalog,
  families: Families,
  figure: Figure,
  allows_late: Bool,
) -> Bool {
  catalog.find(figure.number, figure.year) is none
    and not (allows_late
      and figure.year > families.years.first
      and catalog.find(figure.number, figure.year - 1) is not none)
}

pub spec fn is_series_of(
  all: [Column],
  catalog: Catalog,
  families: Families,
  figures: [Figure],
  allows_late: Bool,
) -> Bool {
  all.size == families.years.last - families.years.first + 1 and every at, column in all {
    column.year == families.years.first + at
      and adds_up(column, figures)
      and has_each_share(column, catalog, families, figures, allows_late)
      and has_no_stray_trade(column, families, figures, allows_late)
  }
}

// A year's family totals, and the total that's printed below them, are exactly that year's trade.
pub spec fn adds_up(column: Column, figures: [Figure]) -> Bool {
  traded = figures.sum(figure => if figure.year == column.year { figure.units.value() } else { 0 })
  column.by_family.values().sum(units => units.value()) == traded and column.total.value() == traded
}

// A column has just the families with a figure in its year, and each has the sum of those figures.
spec fn has_each_share(
  column: Column,
  catalog: Catalog,
  families: Families,
  figures: [Figure],
  allows_late: Bool,
) -> Bool {
  every family: FamilyId {
    column.units_of(family) == share(catalog, families, figures, allows_late, column.year, family)
      and column.by_family.has(family) == any figure in figures {
        figure.year == column.year
          and is_under(catalog, families, allows_late, figure.year, figure.number, family)
      }
  }
}

// A family has trade only in a year that has figures, and in which one of its codes was in force,
// or had just closed if late figures are allowed.
spec fn has_no_stray_trade(
  column: Column,
  families: Families,
  figures: [Figure],
  allows_late: Bool,
) -> Bool {
  column.has_figures() == (any figure in figures { figure.year == column.year })
    and every family, _ in column.by_family {
      any id, code in families.codes {
        families.has_member(family, id)
          and (code.years.first <= column.year <= code.years.last
            or (allows_late and column.year == code.years.last + 1))
      }
    }
}

fn column_for(
  catalog: Catalog,
  families: Families,
  figures: [Figure],
  allows_late: Bool,
  year: Int,
) -> Column? {
  proved require families.codes == catalog.codes and families.years.has(year)

  claim if result is some(column) { has_no_stray_trade(column, families, figures, allows_late) }
  claim if result is some(column) { column.year == year and adds_up(column, figures) }
  claim if result is some(column) {
    has_each_share(column, catalog, families, figures, allows_late)
  }

  claim (result is none) == any figure in figures {
    figure.year == year and is_refused(catalog, families, figure, allows_late)
  }

  zero = Integer.from_int(0)
  var by_family = Map<FamilyId, Integer>(), total = zero
  for at, figure in figures {
    // Each figure so far has been counted once, and in its own family.
    invariant adds_up(Column { year, by_family, total }, figures[..at])
    invariant has_each_share(
      Column { year, by_family, total },
      catalog,
      families,
      figures[..at],
      allows_late,
    )

    if figure.year != year { continue }
    home = try family_of(catalog, families, allows_late, figure.year, figure.number)
    edit units = by_family.get_or_insert(home, zero)
    units = units.add(figure.units)
    total = total.add(figure.units)
  }

  Column { year, by_family, total }
}

// Returns the family that counts a row, or that would if the row were kept.
pub fn family_of(
  catalog: Catalog,
  families: Families,
  allows_late: Bool,
  year: Year,
  number: Str,
) -> FamilyId? {
  proved require families.codes == catalog.codes

  claim every family: FamilyId {
    (result == family) == belongs_to(catalog, families, allows_late, year, number, family)
  }

  if not families.years.has(year) { return none }
  if catalog.find(number, year) is some(id) { return families.of_code[id] }
  if allows_late { families.of_code[try catalog.find_closed(number, year)] } else { none }
}

// How many of the figures a series counts late, if it allows them and refuses none.
pub fn late_count(catalog: Catalog, families: Families, figures: [Figure]) -> Size {
  claim result == figures.count(figure => is_late(catalog, families, figure))

  figures.count(figure => {
    families.years.has(figure.year) and catalog.find_closed(figure.number, figure.year) is not none
  })
}

// Whether a figure is in a chosen year, and its number was in force only the year before.
spec fn is_late(catalog: Catalog, families: Families, figure: Figure) -> Bool {
  families.years.first <= figure.year <= families.years.last
    and catalog.find(figure.number, figure.year) is none
    and catalog.find(figure.number, figure.year - 1) is not none
}

// Allowing late figures never changes a series that could be made without them.
pub proof fn late_changes_no_answer(
  catalog: Catalog,
  families: Families,
  figures: [Figure],
  year: Int,
  family: Int,
) {
  require not has_unknown_code(catalog, families, figures, false)
  require families.years.first <= year <= families.years.last

  claim not has_unknown_code(catalog, families, figures, true)
  claim figures.count(figure => is_late(catalog, families, figure)) == 0
  claim share(catalog, families, figures, true, year, family)
    == share(catalog, families, figures, false, year, family)
}

// A year's trade under a family's codes.
pub spec fn share(
  catalog: Catalog,
  families: Families,
  figures: [Figure],
  allows_late: Bool,
  year: Int,
  family: Int,
) -> Int {
  figures.sum(figure => {
    is_counted = figure.year == year
      and is_under(catalog, families, allows_late, figure.year, figure.number, family)
    if is_counted { figure.units.value() } else { 0 }
  })
}

// Whether a row's year is chosen, and a figure with its year and number would count in a family.
pub spec fn belongs_to(
  catalog: Catalog,
  families: Families,
  allows_late: Bool,
  year: Int,
  number: Str,
  family: Int,
) -> Bool {
  families.years.first <= year <= families.years.last
    and is_under(catalog, families, allows_late, year, number, family)
}

// Whether a number meant one of a family's codes in a year. A late figure's number meant nothing in
// its year, and goes by the year before.
spec fn is_under(
  catalog: Catalog,
  families: Families,
  allows_late: Bool,
  year: Int,
  number: Str,
  family: Int,
) -> Bool {
  if catalog.find(number, year) is some(id) { return families.has_member(family, id) }
  allows_late
    and catalog.find(number, year - 1) is some(closed)
    and families.has_member(family, closed)
}
