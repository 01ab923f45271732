// Adds up each family's trade, year by year.
import big { Integer }
import ./catalog { Catalog }
import ./families { Families, FamilyId }
import ./mistake { Mistake }
import ./trade { Figure }

// One year of the series. `by_family` has only the families with a figure, so that a column of a
// few figures is cheap, however many families there are.
pub data Column { year: Int, by_family: Map<FamilyId, Integer>, total: Integer }

pub fn Column.has_figures(self) -> Bool { not @by_family.is_empty() }

pub spec fn Column.units_of(self, family: FamilyId) -> Int {
  if @by_family.get(family) is some(units) { units.value() } else { 0 }
}

// Returns a column for each of the families' years.
pub fn columns(catalog: Catalog, families: Families, figures: [Figure]) -> List<Column> {
  proved require families.codes == catalog.codes

  claim if succeeds { is_series_of(result, catalog, families, figures) }
  claim fails == has_unknown_code(catalog, families, figures)

  var all = List<Column>()
  for year in families.years.first..families.years.last + 1 {
    all.push(column_for(catalog, families, figures, year))
  }

  all
}

pub spec fn has_unknown_code(catalog: Catalog, families: Families, figures: [Figure]) -> Bool {
  any figure in figures {
    families.years.first <= figure.year <= families.years.last
      and catalog.find(figure.number, figure.year) is none
  }
}

pub spec fn is_series_of(
  all: [Column],
  catalog: Catalog,
  families: Families,
  figures: [Figure],
) -> Bool {
  all.size == families.years.last - families.years.first + 1 and every at, column in all {
    column.year == families.years.first + at
      and adds_up(column, figures)
      and has_each_share(column, catalog, families, figures)
      and has_no_stray_trade(column, families, figures)
  }
}

// A year's family totals, and the total that's printed below them, are exactly that year's trade.
pub spec fn adds_up(column: Column, figures: [Figure]) -> Bool {
  traded = figures.sum(figure => if figure.year == column.year { figure.units.value() } else { 0 })
  column.by_family.values().sum(units => units.value()) == traded and column.total.value() == traded
}

// A column has just the families with a figure in its year, and each has the sum of those figures.
spec fn has_each_share(
  column: Column,
  catalog: Catalog,
  families: Families,
  figures: [Figure],
) -> Bool {
  every family: FamilyId {
    column.units_of(family) == share(catalog, families, figures, column.year, family)
      and column.by_family.has(family) == any figure in figures {
        figure.year == column.year and is_under(catalog, families, figure, family)
      }
  }
}

// A family has trade only in a year that has figures, and in which one of its codes was in force.
spec fn has_no_stray_trade(column: Column, families: Families, figures: [Figure]) -> Bool {
  column.has_figures() == (any figure in figures { figure.year == column.year })
    and every family, _ in column.by_family {
      any id, code in families.codes {
        families.has_member(family, id) and code.years.first <= column.year <= code.years.last
      }
    }
}

fn column_for(catalog: Catalog, families: Families, figures: [Figure], year: Int) -> Column {
  proved require families.codes == catalog.codes and families.years.has(year)

  claim if succeeds { has_no_stray_trade(result, families, figures) }
  claim if succeeds { result.year == year and adds_up(result, figures) }
  claim if succeeds { has_each_share(result, catalog, families, figures) }

  claim fails == any figure in figures {
    figure.year == year and catalog.find(figure.number, year) is none
  }

  zero = Integer.from_int(0)
  var by_family = Map<FamilyId, Integer>(), total = zero
  for at, figure in figures {
    // Each figure so far has been counted once, and in its own family.
    invariant adds_up(Column { year, by_family, total }, figures[..at])
    invariant has_each_share(Column { year, by_family, total }, catalog, families, figures[..at])

    if figure.year != year { continue }
    id = catalog.find(figure.number, year) else fail Mistake {
      line: figure.line,
      message: "the tables have no code {figure.number} in {year}",
    }

    // So the panic below is never reached.
    prove families.of_code[id] is not none
    home = families.of_code[id] else panic("a code in force in the families' years has a family")
    edit units = by_family.get_or_insert(home, zero)
    units = units.add(figure.units)
    total = total.add(figure.units)
  }

  Column { year, by_family, total }
}

// A year's trade under the numbers that meant one of a family's codes in that year.
pub spec fn share(
  catalog: Catalog,
  families: Families,
  figures: [Figure],
  year: Int,
  family: Int,
) -> Int {
  figures.sum(figure => {
    is_counted = figure.year == year and is_under(catalog, families, figure, family)
    if is_counted { figure.units.value() } else { 0 }
  })
}

// Whether a figure's number meant one of a family's codes in the figure's year.
spec fn is_under(catalog: Catalog, families: Families, figure: Figure, family: Int) -> Bool {
  catalog.find(figure.number, figure.year) is some(id) and families.has_member(family, id)
}
