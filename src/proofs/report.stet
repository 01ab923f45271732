// Why a blank cell hides no trade.
part of report

// A family has trade in a group only in the years of the codes that are printed for it.
proof fn trade_has_a_code(
  history: History,
  families: Families,
  traded: Trade,
  group: Group,
  family: FamilyId,
  explanation: Explanation,
) {
  require families.codes == history.catalog.codes
  require is_series_of(group.columns, history.catalog, families, traded.figures_in(group.cells))
  require explanation.members
    == range_list(0, history.catalog.codes.size)
      .filter(id => families.has_member(family, id))
      .map(id => history.catalog.codes[id])

  claim every column in group.columns {
    if column.by_family.has(family) {
      any code in explanation.members { code.years.has(column.year) }
    }
  }
}
