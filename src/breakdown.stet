// Breaks a series down into groups, by the cells in the `--by` columns.
import ./catalog { Catalog }
import ./families { Families, FamilyId }
import ./series { Column }
import ./trade { Trade }

// `listed` has the families that get a row.
pub data Group { cells: List<Text>, listed: List<FamilyId>, columns: List<Column> }

// Returns the groups to print, in order. With no `--by` there's just one, which has no cells and
// lists every family.
pub fn groups(catalog: Catalog, families: Families, traded: Trade) -> List<Group> {
  proved require families.codes == catalog.codes

  if traded.query.by.is_empty() {
    listed = List.filled_by(families.count, family => FamilyId(family))
    return [Group { cells: [], listed, columns: series.columns(catalog, families, traded.figures) }]
  }

  var all = List<Group>()
  for cells, figures in traded.figures.group_by(figure => figure.group) {
    columns = series.columns(catalog, families, figures)
    listed = families_with_figures(columns)
    if not listed.is_empty() { all.push(Group { cells, listed, columns }) }
  }

  // Text is ordered by its UTF-8 bytes, which is the order of its code points.
  all.sort_by(group => group.cells[..])
  all
}

fn families_with_figures(columns: [Column]) -> List<FamilyId> {
  var found = columns.flat_map(column => column.by_family.keys())
  found.sort()
  found.dedup()
  found
}
