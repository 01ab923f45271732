// Breaks a series down into groups, by the cells in the `--by` columns.
import ./catalog { Catalog }
import ./families { Families, FamilyId }
import ./query { is_unknown }
import ./series { Column, belongs_to, has_unknown_code, is_refused, is_series_of, share }
import ./trade { Figure, Trade }

part proofs/breakdown

pub data Group {
  cells: List<Text>,
  listed: List<FamilyId>,  // the families that get a row
  columns: List<Column>,
  unknown: Set<Place>,  // where a row's amount is unknown
}

// A cell of a group's series.
pub data Place { year: Int, family: FamilyId }

// All that a series is printed from.
pub data Breakdown { families: Families, traded: Trade, groups: List<Group> }

// Returns the groups to print, in order, or none if a figure in a chosen year has no family. With
// no `--by` there's just one group, which has no cells and lists every family.
pub fn groups(catalog: Catalog, families: Families, traded: Trade) -> List<Group>? {
  proved require families.codes == catalog.codes

  claim if result is some(all) { are_groups_of(all, catalog, families, traded) }
  claim (result is none)
    == has_unknown_code(catalog, families, traded.figures, traded.query.allows_late)

  all = if traded.query.by.is_empty() {
    [try whole(catalog, families, traded)]
  } else {
    try by_cells(catalog, families, traded)
  }

  proof groups_add_up(all, catalog, families, traded)
  all
}

pub spec fn are_groups_of(
  all: [Group],
  catalog: Catalog,
  families: Families,
  traded: Trade,
) -> Bool {
  (every group in all { is_right(group, catalog, families, traded) })
    and are_in_order(all)
    and has_every_figure(all, families, traded.figures)
    and add_up(all, catalog, families, traded)
}

fn whole(catalog: Catalog, families: Families, traded: Trade) -> Group? {
  proved require families.codes == catalog.codes and traded.query.by.is_empty()

  claim if result is some(group) {
    group.cells.is_empty() and is_right(group, catalog, families, traded)
  }

  claim (result is none)
    == has_unknown_code(catalog, families, traded.figures, traded.query.allows_late)

  listed = List.filled_by(families.count, family => FamilyId(family))
  prove traded.figures_in([]) == traded.figures
  columns = try series.columns(catalog, families, traded.figures, traded.query.allows_late)
  Group {
    cells: [],
    listed,
    columns,
    unknown: unknown_places(catalog, families, traded).get([]) else Set(),
  }
}

fn by_cells(catalog: Catalog, families: Families, traded: Trade) -> List<Group>? {
  proved require families.codes == catalog.codes and not traded.query.by.is_empty()

  claim if result is some(all) {
    every group in all { is_right(group, catalog, families, traded) }
  }

  claim if result is some(all) {
    are_in_order(all) and has_every_figure(all, families, traded.figures)
  }

  claim (result is none)
    == has_unknown_code(catalog, families, traded.figures, traded.query.allows_late)

  var all = List<Group>()
  parts = traded.figures.group_by(figure => figure.group)
  unknown = unknown_places(catalog, families, traded)
  for cells, figures in parts {
    invariant every group in all { is_right(group, catalog, families, traded) }
    invariant every group in all { not _rest.has(group.cells) }
    invariant every j in 0..all.size {
      every i in 0..j { all[i].cells != all[j].cells }
    }

    invariant every figure in traded.figures {
      if families.years.has(figure.year) and not _rest.has(figure.group) {
        not is_refused(catalog, families, figure, traded.query.allows_late)
          and any group in all { group.cells == figure.group }
      }
    }

    prove figures == traded.figures_in(cells)
    prove every figure in traded.figures {
      if figure.group == cells { figures.has(figure) }
    }

    columns = try series.columns(catalog, families, figures, traded.query.allows_late)
    listed = families_with_figures(columns)
    proof figures_have_a_family(columns, catalog, families, figures, traded.query.allows_late)
    if not listed.is_empty() {
      all.push(Group { cells, listed, columns, unknown: unknown.get(cells) else Set() })
    }
  }

  put_in_order(edit all)
  all
}

// Returns the places with an unknown amount, for each group that has any.
fn unknown_places(
  catalog: Catalog,
  families: Families,
  traded: Trade,
) -> Map<List<Text>, Set<Place>> {
  proved require families.codes == catalog.codes

  claim every cells: List<Text> {
    every place: Place {
      (result.get(cells) is some(places) and places.has(place))
        == has_unknown_amount(catalog, families, traded, cells, place)
    }
  }

  var by_group = Map<List<Text>, Set<Place>>()
  for at, row in traded.unknown {
    invariant every cells: List<Text> {
      every place: Place {
        (by_group.get(cells) is some(places) and places.has(place))
          == any done in traded.unknown[..at] {
            done.group == cells
              and done.year == place.year
              and belongs_to(
                catalog, families, traded.query.allows_late, done.year, done.code, place.family,
              )
          }
      }
    }

    family = series.family_of(catalog, families, traded.query.allows_late, row.year, row.code)
      else continue
    by_group.get_or_insert(row.group, Set()).add(Place { year: row.year, family })
  }

  by_group
}

// Returns the families that have a figure in any group.
pub fn traded_families(
  all: [Group],
  catalog: Catalog,
  families: Families,
  traded: Trade,
) -> Set<FamilyId> {
  proved require are_groups_of(all, catalog, families, traded)

  claim every family: FamilyId {
    result.has(family) == has_figure(catalog, families, traded, family)
  }

  found = Set.of(all.flat_map(group => families_with_figures(group.columns)))
  prove every family: FamilyId {
    found.has(family) == has_figure(catalog, families, traded, family)
  } by {
    columns_have_the_figures(all, catalog, families, traded, family)
  }

  found
}

fn put_in_order(edit all: List<Group>) {
  proved require every j in 0..all.size {
    every i in 0..j { all[i].cells != all[j].cells }
  }

  claim are_in_order(all) and is_permutation(all, old all)

  // Text is ordered by its UTF-8 bytes, which is the order of its code points.
  all.sort_by(group => group.cells[..])
  prove every j in 0..all.size {
    every i in 0..j { all[i].cells <= all[j].cells }
  }
}

// A group is the series of just its own figures, lists the families that it should, and knows where
// its own amounts are unknown.
spec fn is_right(group: Group, catalog: Catalog, families: Families, traded: Trade) -> Bool {
  is_series_of(
    group.columns,
    catalog,
    families,
    traded.figures_in(group.cells),
    traded.query.allows_late,
  )
    and lists_its_families(group, families, traded)
    and every place: Place {
      group.unknown.has(place) == has_unknown_amount(catalog, families, traded, group.cells, place)
    }
}

pub spec fn has_figure(catalog: Catalog, families: Families, traded: Trade, family: Int) -> Bool {
  any figure in traded.figures {
    belongs_to(catalog, families, traded.query.allows_late, figure.year, figure.number, family)
  }
}

// Whether a row with an unknown amount belongs at a place in the group with these cells.
spec fn has_unknown_amount(
  catalog: Catalog,
  families: Families,
  traded: Trade,
  cells: [Text],
  place: Place,
) -> Bool {
  any row in traded.rows {
    is_unknown(traded.query, row.matched)
      and row.group == cells
      and value_of_digits(row.year, 10) == place.year
      and belongs_to(
        catalog, families, traded.query.allows_late, place.year, row.code, place.family,
      )
  }
}

// So no two have the same cells.
spec fn are_in_order(all: [Group]) -> Bool {
  every j in 0..all.size {
    every i in 0..j { all[i].cells < all[j].cells }
  }
}

spec fn has_every_figure(all: [Group], families: Families, figures: [Figure]) -> Bool {
  every figure in figures {
    if families.years.first <= figure.year <= families.years.last {
      any group in all { group.cells == figure.group }
    }
  }
}

// For each family and year, the groups' rows add up to what all of the figures give.
spec fn add_up(all: [Group], catalog: Catalog, families: Families, traded: Trade) -> Bool {
  every year in families.years.first..=families.years.last {
    every family: FamilyId {
      all.sum(group => group.shown(family, year - families.years.first))
        == share(catalog, families, traded.figures, traded.query.allows_late, year, family)
    }
  }
}

// What a group's rows show for a family in one of the columns.
spec fn Group.shown(self, family: FamilyId, at: Int) -> Int {
  if @listed.has(family) and @columns.get(at) is some(column) { column.units_of(family) } else { 0 }
}

// A group lists each family that it has a figure for, in order and once each. With `--by` it lists
// no others, and isn't empty.
spec fn lists_its_families(group: Group, families: Families, traded: Trade) -> Bool {
  (every at in 1..group.listed.size { group.listed[at - 1] < group.listed[at] })
    and (traded.query.by.is_empty() or not group.listed.is_empty())
    and every family: FamilyId {
      group.listed.has(family)
        == if traded.query.by.is_empty() {
          family < families.count
        } else {
          any column in group.columns { column.by_family.has(family) }
        }
    }
}

fn families_with_figures(columns: [Column]) -> List<FamilyId> {
  claim every at in 1..result.size { result[at - 1] < result[at] }
  claim every family: FamilyId {
    result.has(family) == any column in columns { column.by_family.has(family) }
  }

  var found = columns.flat_map(column => column.by_family.keys())
  found.sort()
  found.dedup()
  found
}
