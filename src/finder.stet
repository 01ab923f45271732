// Decides which family counts a row, by the row's year and the number in its `code` cell.
import ./catalog { Catalog }
import ./families { Families, FamilyId }
import ./figures { Figure }
import ./history { History }
import ./years { Span, Year }

pub type FamilyFinder {
  pub readonly catalog: read Catalog,
  pub readonly families: Families,
  pub readonly allows_late: Bool,  // whether a figure may come in the year after its code's last
}
  claim @families.codes == @catalog.codes

pub fn FamilyFinder.new(history: History, years: Span, allows_late: Bool) -> FamilyFinder {
  claim result.families.are_of(history) and identical(result.catalog, history.catalog)
  claim result.families.years == years and result.allows_late == allows_late

  FamilyFinder { catalog: history.catalog, families: Families.of(history, years), allows_late }
}

// Returns the family that counts a row, or that would if the row were kept.
pub fn FamilyFinder.family_of(self, year: Year, number: Str) -> FamilyId? {
  claim every family: FamilyId { (result == family) == @belongs_to(year, number, family) }

  if not @families.years.has(year) { return none }
  if @catalog.find(number, year) is some(id) { return @families.of_code[id] }
  if @allows_late { @families.of_code[try @catalog.find_closed(number, year)] } else { none }
}

// How many of the figures are late.
pub fn FamilyFinder.late_count(self, figures: [Figure]) -> Size {
  claim result == figures.count(figure => @is_late(figure.year, figure.number))

  if not @allows_late { return 0 }
  figures.count(figure => {
    @families.years.has(figure.year)
      and @catalog.find_closed(figure.number, figure.year) is not none
  })
}

pub spec fn FamilyFinder.is_chosen(self, year: Int) -> Bool {
  @families.years.first <= year <= @families.years.last
}

// With `--late`, a row in a chosen year is late if its number was in force only the year before.
pub spec fn FamilyFinder.is_late(self, year: Int, number: Str) -> Bool {
  @allows_late
    and @is_chosen(year)
    and @catalog.find(number, year) is none
    and @catalog.find(number, year - 1) is not none
}

// A row in a chosen year belongs to the family of the code that its number meant then. A late row
// goes by the year before.
pub spec fn FamilyFinder.belongs_to(self, year: Int, number: Str, family: Int) -> Bool {
  meant_in = if @is_late(year, number) { year - 1 } else { year }
  @is_chosen(year)
    and @catalog.find(number, meant_in) is some(id)
    and @families.has_member(family, id)
}

// A figure in a chosen year needs a code in force, unless it's late and the code that closed has a
// chosen year.
pub spec fn FamilyFinder.is_refused(self, figure: Figure) -> Bool {
  @is_chosen(figure.year)
    and @catalog.find(figure.number, figure.year) is none
    and not (@is_late(figure.year, figure.number) and figure.year > @families.years.first)
}

pub spec fn FamilyFinder.refuses_any(self, figures: [Figure]) -> Bool {
  any figure in figures { @is_refused(figure) }
}
