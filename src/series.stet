// Adds up each family's trade, year by year.
import big { Integer }
import ./families { FamilyId }
import ./figures { Figure }
import ./finder { FamilyFinder }

// One year of the series. `by_family` has only the families with a figure, so that a column of a
// few figures is cheap, however many families there are.
pub data Column { year: Int, by_family: Map<FamilyId, Integer>, total: Integer }

pub fn Column.has_figures(self) -> Bool { not @by_family.is_empty() }

pub spec fn Column.units_of(self, family: FamilyId) -> Int {
  if @by_family.get(family) is some(units) { units.value() } else { 0 }
}

// Returns a column for each chosen year, or none if a figure in one of them has no family.
pub fn columns(finder: FamilyFinder, figures: [Figure]) -> List<Column>? {
  claim if result is some(all) { is_series_of(all, finder, figures) }
  claim (result is none) == finder.refuses_any(figures)

  years = finder.families.years
  var all = List<Column>()
  for year in years.first..years.last + 1 {
    invariant every figure in figures { figure.year >= year or not finder.is_refused(figure) }

    all.push(try column_for(finder, figures, year))
  }

  all
}

fn column_for(finder: FamilyFinder, figures: [Figure], year: Int) -> Column? {
  proved require finder.is_chosen(year)

  claim if result is some(column) { has_no_stray_trade(column, finder, figures) }
  claim if result is some(column) { column.year == year and families_add_up(column, figures) }
  claim if result is some(column) { has_each_share(column, finder, figures) }
  claim (result is none)
    == any figure in figures { figure.year == year and finder.is_refused(figure) }

  zero = Integer.from_int(0)
  var by_family = Map<FamilyId, Integer>(), total = zero
  for at, figure in figures {
    // Each figure so far has been counted once, and in its own family.
    invariant families_add_up(Column { year, by_family, total }, figures[..at])
    invariant has_each_share(Column { year, by_family, total }, finder, figures[..at])

    if figure.year != year { continue }
    home = try finder.family_of(figure.year, figure.number)
    edit units = by_family.get_or_insert(home, zero)
    units = units.add(figure.units)
    total = total.add(figure.units)
  }

  Column { year, by_family, total }
}

pub spec fn is_series_of(all: [Column], finder: FamilyFinder, figures: [Figure]) -> Bool {
  years = finder.families.years
  all.size == years.last - years.first + 1 and every at, column in all {
    column.year == years.first + at
      and families_add_up(column, figures)
      and has_each_share(column, finder, figures)
      and has_no_stray_trade(column, finder, figures)
  }
}

// A year's family totals, and the total that's printed below them, are exactly that year's trade.
pub spec fn families_add_up(column: Column, figures: [Figure]) -> Bool {
  traded = figures.sum(figure => if figure.year == column.year { figure.units.value() } else { 0 })
  column.by_family.values().sum(units => units.value()) == traded and column.total.value() == traded
}

// A column has just the families with a figure in its year, and each has the sum of those figures.
spec fn has_each_share(column: Column, finder: FamilyFinder, figures: [Figure]) -> Bool {
  every family: FamilyId {
    column.units_of(family) == share(finder, figures, column.year, family)
      and column.by_family.has(family) == any figure in figures {
        figure.year == column.year and finder.belongs_to(figure.year, figure.number, family)
      }
  }
}

// A family has trade only in a year that has figures, and in which one of its codes was in force,
// or had just closed if late figures are allowed.
spec fn has_no_stray_trade(column: Column, finder: FamilyFinder, figures: [Figure]) -> Bool {
  column.has_figures() == (any figure in figures { figure.year == column.year })
    and every family, _ in column.by_family {
      any id, code in finder.families.codes {
        finder.families.has_member(family, id)
          and (code.years.first <= column.year <= code.years.last
            or (finder.allows_late and column.year == code.years.last + 1))
      }
    }
}

// A chosen year's trade under a family's codes.
pub spec fn share(finder: FamilyFinder, figures: [Figure], year: Int, family: Int) -> Int {
  figures.sum(figure => {
    is_counted = figure.year == year and finder.belongs_to(figure.year, figure.number, family)
    if is_counted { figure.units.value() } else { 0 }
  })
}

// Allowing late figures never changes a series that could be made without them.
pub proof fn late_changes_no_answer(
  strict: FamilyFinder,
  lenient: FamilyFinder,
  figures: [Figure],
  year: Int,
  family: Int,
) {
  require identical(strict.catalog, lenient.catalog)
    and identical(strict.families, lenient.families)
  require not strict.allows_late and not strict.refuses_any(figures)

  claim not lenient.refuses_any(figures)
  claim figures.count(figure => lenient.is_late(figure.year, figure.number)) == 0
  claim share(lenient, figures, year, family) == share(strict, figures, year, family)
}
